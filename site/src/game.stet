// The room that's being played, and the drawing on its floor.
import extra/undo { History }
import ./level { Level, plan_of }
import ./rules/drawing { Drawing, Refusal }
import ./rules/grid { Cell }

pub var level = Level.garret
pub var drawing = Drawing(plan_of(:garret))
pub var history = History<Drawing>.new(max_steps: 200)

// Why the latest stroke was refused, if it was.
pub var refusal: Refusal? = none

pub fn enter(next: Level) {
  if next == @level { return }
  @level = next
  @drawing = Drawing(plan_of(next))
  @history.clear()
  @refusal = none
}

pub fn draw(trail: [Cell]) {
  match @drawing.trial(trail) {
    :allowed(next) => change_to(next)
    :refused(refusal) => @refusal = refusal
  }
}

pub fn erase(index: Int) {
  var next = @drawing
  next.erase(index)
  change_to(next)
}

pub fn sweep() {
  if not @drawing.strokes.is_empty() { change_to(Drawing(plan_of(@level))) }
}

pub fn step_back() {
  if @history.undo(edit @drawing) { after_change() }
}

pub fn step_forward() {
  if @history.redo(edit @drawing) { after_change() }
}

fn change_to(take next: Drawing) {
  @history.record(replace(edit @drawing, next))
  after_change()
}

fn after_change() { @refusal = none }
