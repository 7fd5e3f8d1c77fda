// The line under the room, which says whatever matters most just now.
import ./game
import ./hand
import ./level { story_of }
import ./vigil
import ./words { explain, inches }
import ./hints

data Message { text: Text, is_warning: Bool = false }

live message = most_pressing()

fn most_pressing() -> Message {
  if vigil.phase == :night {
    return Message { text: "The candle is out. It's all up to the chalk now." }
  }

  if vigil.phase == :over {
    return Message { text: "Their footprints show the way that they came." }
  }

  if hand.objection is some(:seals_out(imp)) {
    return warning("This stroke would seal {imp.breed.title} out, so it will be refused.")
  }

  if hand.stroke_under_rag is some(stroke) {
    return Message {
      text: "Rub out this stroke to get back {inches(stroke.cost)} inches of chalk.",
    }
  }

  if not hand.is_down and game.refusal is some(refusal) { return warning(explain(refusal)) }
  if hand.preview.lasts_until_dawn() {
    return Message { text: "That will hold them. Blow out the candle!" }
  }

  if hints.is_asked {
    return Message { text: "Your master would chalk the golden marks. Trace them, or do better." }
  }

  Message { text: story_of(game.level) }
}

fn warning(text: Str) -> Message { Message { text, is_warning: true } }

pub view Notice() {
  <p class="notice" class.alarming={@message.is_warning} role="status">{@message.text}</p>
}
