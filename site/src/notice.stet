// The line under the room, which says whatever matters most just now.
import ./game
import ./hand
import ./level { story_of }
import ./words { explain }

live warning: Text? = if hand.objection is some(:seals_out(imp)) {
  "This stroke would seal {imp.breed.title} out, so it will be refused."
} else if hand.is_down {
  none
} else {
  game.refusal.map(explain)
}

pub view Notice() {
  <p class="notice" class.alarming={@warning is not none} role="status">
    {@warning else story_of(game.level)}
  </p>
}
