// The player's hand: what it holds, where it is, and the gesture that it's in the middle of.
import ./dares
import ./game
import ./rules/drawing { Drawing, Trial }
import ./rules/furnishing { Change, try_furnishing }
import ./rules/grid { Cell, columns, rows }
import ./rules/imp { Imp }
import ./rules/job { Job }
import ./rules/refusal { FurnishingRefusal, StrokeRefusal }
import ./rules/stroke { Stroke }
import ./rules/thumb { Rub, rub_at }
import ./rules/trail { Trail, trail_through }
import ./vigil

pub type Tool = chalk | ruler | rag | thumb | furnish(Job)

pub const rag_reach = 4

const middle = Cell(columns / 2, rows / 2)

pub var tool = Tool.chalk

// It's none while the hand is away from the room.
pub var place: Cell? = none

// Where the hand has been since it went down, without its shakes, or the ruler's straight line.
// It's empty while the hand is up.
var trail_so_far = Trail()

pub live is_down = not @trail_so_far.cells.is_empty()

// The line that would be drawn if the chalk were lifted now.
pub live trail_if_lifted = if @is_down and @place is some(place) {
  @trail_so_far.lifted_at(place)
} else {
  Trail()
}

tested claim if @is_down { @trail_if_lifted.cells.last() == @place }

live stroke_trial: Trial<StrokeRefusal>? = if @is_down and @tool is :chalk | :ruler {
  game.drawing.try_stroke(@trail_if_lifted)
} else {
  none
}

pub live job: Job? = if @tool is :furnish(job) { job } else { none }

tested claim if @job is not none { game.level == :spare and vigil.phase == :evening }

// The furnishing that would be tried if the hand were lifted now.
pub live change: Change? = if @job is some(job)
    and @trail_so_far.cells.first() is some(start)
    and @place is some(place) {
  job.change_in(game.plan, start, place)
} else {
  none
}

live furnishing_trial: Trial<FurnishingRefusal>? =
  @change.map(held => try_furnishing(game.drawing, held))

pub live furnishing_refusal: FurnishingRefusal? = if @furnishing_trial is some(:refused(why)) {
  why
} else {
  none
}

// The drawing as it would be if the hand were lifted now.
pub live preview: Drawing = if @stroke_trial is some(:allowed(drawing)) {
  drawing
} else if @furnishing_trial is some(:allowed(drawing)) {
  drawing
} else {
  game.drawing
}

// The imp for whose sake the stroke would be refused if the chalk were lifted now.
pub live sealed_imp: Imp? = if @stroke_trial is some(:refused(why)) {
  why.sealed_imp()
} else {
  none
}

// The rag takes one stroke at a time: the one that it's over, or the last that it was rubbed
// across.
live rag_index: Int? = if @tool == :rag and vigil.phase == :evening and @place is some(place) {
  last_stroke_near(game.drawing, @trail_so_far.cells + [place])
} else {
  none
}

pub live stroke_under_rag: Stroke? = @rag_index.map(index => game.drawing.strokes[index])

// What the thumb would do if it were lifted now, wherever it went down.
pub live rub: Rub? = if @tool == :thumb and vigil.phase == :evening and @place is some(place) {
  rub_at(game.drawing, place)
} else {
  none
}

// Another tab may open a different dare while a stroke is under way.
task let_go_with_the_dare {
  restart on game.dare

  cancel()
}

fn last_stroke_near(drawing: Drawing, cells: [Cell]) -> Int? {
  for cell in reverse cells {
    if drawing.stroke_near(cell, rag_reach) is some(index) { return index }
  }

  none
}

pub fn pick_up(next: Tool) {
  cancel()
  @tool = next
}

pub fn stop_furnishing() {
  if @job is not none { pick_up(:chalk) }
}

pub fn press(cell: Cell) {
  // A second press would throw away the stroke that's under way.
  proved require @trail_so_far.cells.is_empty()

  dares.forget_smudge()
  if vigil.phase != :evening { return }
  @place = cell
  @trail_so_far = Trail.at(cell)
}

pub fn move_to(cell: Cell) {
  if @place == cell { return }
  @place = cell
  start = @trail_so_far.cells.first() else return
  if @tool == :ruler {
    @trail_so_far = trail_through([start, cell])
  } else {
    @trail_so_far.extend(cell)
  }
}

pub fn lift() {
  if not @is_down { return }
  match @tool {
    :chalk | :ruler => game.draw(@trail_if_lifted)
    :rag => if @rag_index is some(index) { game.erase(index) }
    :thumb => if @rub is not none and @place is some(place) { game.rub(place) }
    :furnish(_) => if @change is some(change) { game.furnish(change) }
  }

  @trail_so_far = Trail()
}

pub fn nudge(across: Int, down: Int) {
  from = @place else middle
  move_to(Cell((from.x + across).clamp(0, columns - 1), (from.y + down).clamp(0, rows - 1)))
}

pub fn press_or_lift() {
  if @is_down { lift() } else { press(@place else middle) }
}

// Gives up the gesture, and changes nothing.
pub fn cancel() { @trail_so_far = Trail() }

pub fn leave() {
  if not @is_down { @place = none }
}
