// The line under the room, which says whatever matters most just now.
import ./dares
import ./game
import ./hand
import ./hints
import ./level { story_of }
import ./rules/job { Job }
import ./rules/stroke { crumb }
import ./vigil
import ./words { explain, inches, reason_for }

const first_lesson =
  "Your first night. Drag to trace the circle, but leave its gap: a closed circle doesn't work."

fn current_warning() -> Text? {
  if dares.is_smudged { return "That dare is smudged, and can't be played." }
  if hand.sealed_imp is some(imp) {
    return "This stroke would seal {imp.breed.title} out, so it will be refused."
  }

  if hand.furnishing_refusal is some(why) { return "This will be refused: {reason_for(why)}" }

  if hand.rub is some(rub) and not rub.is_affordable_in(game.drawing) {
    return "There's too little chalk to split this stroke, which would cost {inches(-rub.refund)} inches."
  }

  is_over_chalk = hand.stroke_under_rag is not none or hand.rub is not none
  has_moved_on = hand.is_down or is_over_chalk or vigil.phase != :evening
  if has_moved_on { none } else { game.visit.refusal.map(explain) }
}

fn remark() -> Text {
  if vigil.phase == :night { return "The candle is out. It's all up to the chalk now." }
  if vigil.phase == :over { return "The footprints show the way that each imp came." }
  if hand.stroke_under_rag is some(stroke) {
    return "Rub out this stroke to get back {inches(stroke.cost)} inches of chalk."
  }

  if hand.rub is some(rub) { return offer_of(rub.refund) }
  if hand.job is some(job) { return advice_on(job) }
  if hand.preview.lasts_until_dawn() { return "That will hold them. Blow out the candle!" }
  if hand.preview.chalk_left < crumb { return "Your chalk is all but gone. The rag gives it back." }
  if hints.is_asked {
    whose = if game.level == :guest { "Your friend chalked" } else { "Your master would chalk" }
    return "{whose} the golden marks. Trace them, or do better."
  }

  if hints.is_first_lesson { first_lesson } else { story_of(game.level) }
}

fn offer_of(refund: Int) -> Text {
  if refund >= 0 {
    return "Rub out this bit to get back {inches(refund)} inches of chalk."
  }

  "Rubbing out this bit splits the stroke, and costs {inches(-refund)} inches of chalk."
}

fn advice_on(job: Job) -> Text {
  match job {
    :put_down(kind) => "Drag from one corner to the other to put down a {kind.name}."
    :add_hole(breed) => "Press near a wall to give {breed.title} a mousehole there."
    :move => "Drag a piece or the bed to move it."
    :remove => "Press a piece or a mousehole to remove it."
  }
}

pub view Notice() {
  live warning = current_warning()

  <p class="notice" class.alarming={@warning is not none} role="status">{@warning else remark()}</p>
}
