// The line under the room, which says whatever matters most just now.
import ./game
import ./hand
import ./level { story_of }
import ./words { explain, inches }

live warning: Text? = if hand.objection is some(:seals_out(imp)) {
  "This stroke would seal {imp.breed.title} out, so it will be refused."
} else if hand.is_down or hand.stroke_under_rag is not none {
  none
} else {
  game.refusal.map(explain)
}

live remark: Text = if hand.stroke_under_rag is some(stroke) {
  "Rub out this stroke to get back {inches(stroke.cost)} inches of chalk."
} else {
  story_of(game.level)
}

pub view Notice() {
  <p class="notice" class.alarming={@warning is not none} role="status">{@warning else @remark}</p>
}
