// The room that's being played, and the drawing on its floor.
import extra/undo { History }
import ./level { Level, plan_of }
import ./progress
import ./rules/drawing { Drawing, Refusal }
import ./rules/notation { read_drawing, write_drawing }
import ./rules/trail { Trail }
import ./sound

pub var level = progress.last_level
pub var drawing = saved_drawing(progress.last_level)
pub var history = History<Drawing>.new(max_steps: 200)

// Why the latest stroke was refused, if it was.
pub var refusal: Refusal? = none

live saved_text = progress.drawing_in(@level)

// If another tab draws in this room, this one follows it, so that neither undoes the other's work.
task follow_other_tabs {
  restart on @saved_text

  if @saved_text != write_drawing(@drawing) { load() }
}

fn saved_drawing(room: Level) -> Drawing { read_drawing(plan_of(room), progress.drawing_in(room)) }

fn load() {
  @drawing = saved_drawing(@level)
  @history.clear()
  @refusal = none
}

pub fn enter(next: Level) {
  if next == @level { return }
  @level = next
  load()
  progress.keep_level(next)
}

pub fn draw(trail: Trail) {
  match @drawing.trial(trail) {
    :allowed(next) => change_to(next)
    :refused(refusal) => {
      @refusal = refusal
      sound.thud()
    }
  }
}

pub fn erase(index: Int) {
  var next = @drawing
  next.erase(index)
  change_to(next)
}

pub fn sweep() {
  if not @drawing.strokes.is_empty() { change_to(Drawing(plan_of(@level))) }
}

pub fn step_back() {
  if @history.undo(edit @drawing) { after_change() }
}

pub fn step_forward() {
  if @history.redo(edit @drawing) { after_change() }
}

fn change_to(take next: Drawing) {
  @history.record(replace(edit @drawing, next))
  after_change()
}

fn after_change() {
  @refusal = none
  progress.keep_drawing(@level, write_drawing(@drawing))
}
