// The player's hand, and the stroke that it's in the middle of.
import ./game
import ./rules/drawing { Drawing, Refusal, Trial }
import ./rules/grid { Cell }
import ./rules/stroke { extend_trail }

// Where the hand has been since it went down. It's empty while the hand is up.
pub var trail: List<Cell> = []

pub live is_down = not @trail.is_empty()

live trial: Trial? = if @is_down { game.drawing.trial(@trail) } else { none }

// The drawing as it would be if the hand were lifted now.
pub live preview: Drawing = if @trial is some(:allowed(drawing)) { drawing } else { game.drawing }

// Why the stroke would be refused if the hand were lifted now.
pub live objection: Refusal? = if @trial is some(:refused(refusal)) { refusal } else { none }

pub fn press(cell: Cell) { @trail = [cell] }

pub fn move_to(cell: Cell) {
  if @is_down and @trail.last() != cell { extend_trail(edit @trail, cell) }
}

pub fn lift() {
  if @is_down { game.draw(replace(edit @trail, [])) }
}

// Gives up the stroke without drawing it.
pub fn cancel() { @trail = [] }
