// The room that's being played, and the drawing on its floor.
import ./level { Level }
import ./progress
import ./rules/notation { write_drawing }
import ./rules/trail { Trail }
import ./rules/visit { Visit }
import ./sound

pub var visit = visit_to(progress.ledger.level)

pub live level = @visit.floor.level
pub live drawing = @visit.floor.drawing

live saved_text = progress.ledger.text_in(@level)

// Whatever has been drawn, rubbed out, undone or redone has been saved.
tested claim if @visit.history.can_undo() or @visit.history.can_redo() {
  @saved_text == write_drawing(@drawing)
}

// If another tab draws in this room, this one follows it, so that neither undoes the other's work.
task follow_other_tabs {
  restart on @saved_text

  if @saved_text != write_drawing(@drawing) { @visit = visit_to(@level) }
}

fn visit_to(room: Level) -> Visit {
  claim result.floor.level == room and result.floor == progress.ledger.floor_in(room)
  claim not result.history.can_undo() and not result.history.can_redo()

  Visit(progress.ledger.floor_in(room))
}

pub fn enter(next: Level) {
  if next == @level { return }
  @visit = visit_to(next)
  progress.keep_level(next)
}

pub fn draw(trail: Trail) {
  @visit.draw(trail)
  if @visit.refusal is none { save() } else { sound.thud() }
}

pub fn erase(index: Int) {
  @visit.erase(index)
  save()
}

pub fn sweep() {
  @visit.sweep()
  save()
}

pub fn step_back() {
  if @visit.undo() { save() }
}

pub fn step_forward() {
  if @visit.redo() { save() }
}

fn save() { progress.keep_floor(@visit.floor) }
