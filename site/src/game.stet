// The room that's being played, and the drawing on its floor.
import ./level { Level }
import ./progress
import ./rules/dare { Dare }
import ./rules/furnishing { Change }
import ./rules/grid { Cell }
import ./rules/house { House }
import ./rules/night { first_arrival }
import ./rules/trail { Trail }
import ./rules/visit { Visit }
import ./sound

pub var visit = visit_to(or_garret(progress.ledger.level))

var house = House()

pub live level = @visit.floor.level
pub live drawing = @visit.floor.drawing
pub live dare = @visit.floor.dare
pub live plan = @drawing.room.plan

// In the Guest Room, this gives the hints and the time to beat.
pub live senders_drawing = @dare?.senders_drawing()
pub live to_beat = @senders_drawing.map(theirs => first_arrival(theirs.routes))

live saved = progress.ledger.entry_in(@level)

// Whatever has been drawn, rubbed out, furnished, undone or redone has been saved.
tested claim if @visit.history.can_undo() or @visit.history.can_redo() {
  @saved == @visit.floor.entry()
}

// If another tab changes this room, this one follows it, so that neither undoes the other's work.
task follow_other_tabs {
  restart on @saved

  follow_the_ledger()
}

// Takes the saved floor in place of this one, if they differ, and starts Undo afresh.
fn follow_the_ledger() {
  if not progress.ledger.holds(@visit.floor) { @visit = visit_to(or_garret(@level)) }
}

// What another tab has saved in this room, unknown to this one.
type News = nothing | other_floor | other_dare

// A tab that was busy or asleep may not have heard of another's save, so each change to the floor
// begins with this. News is a change in the save, and not a difference from the floor, or a save
// with a garbled stroke would be news for ever.
fn catch_up() -> ignorable News {
  known = @saved
  progress.read_again()
  if @saved == known { return :nothing }
  news: News = if @saved.dare == known.dare { :other_floor } else { :other_dare }
  forget_refusal()
  follow_the_ledger()
  news
}

// The Guest Room goes if its saved dare is lost.
fn or_garret(room: Level) -> Level {
  if progress.ledger.can_enter(room) { room } else { :garret }
}

fn visit_to(room: Level) -> Visit {
  claim result.floor.level == room and result.floor == progress.ledger.floor_in(room)
  claim not result.history.can_undo() and not result.history.can_redo()

  Visit(progress.ledger.floor_in(room))
}

pub fn enter(next: Level) {
  if next == @level { return }
  progress.read_again()
  if not progress.ledger.can_enter(next) { return }
  entered = @house.enter(next, progress.ledger)
  @house.leave(replace(edit @visit, entered))
  progress.keep_level(next)
}

pub fn take_up(sent: Dare) {
  progress.keep_dare(sent)
  enter(:guest)
  follow_the_ledger()

  // This tab may have been in the Guest Room already, while another went elsewhere.
  progress.keep_level(:guest)
}

pub fn forget_refusal() { @visit.forget_refusal() }

// A stroke can go on another tab's floor, but one that was meant for one dare is no use in another.
pub fn draw(trail: Trail) {
  if catch_up() == :other_dare { return }
  @visit.draw(trail)
  save_or_thud()
}

// A change names the very thing that it moves or removes, so it can go on any floor.
pub fn furnish(change: Change) {
  catch_up()
  @visit.furnish(change)
  save_or_thud()
}

// The rest stop at any news. The rag, the thumb and a sweep mustn't take a stroke that the player
// hasn't seen, and another tab's floor has nothing to undo or redo.

pub fn erase(index: Int) {
  if catch_up() != :nothing { return }
  @visit.erase(index)
  save()
}

pub fn rub(place: Cell) {
  if catch_up() != :nothing { return }
  @visit.rub(place)
  save_or_thud()
}

pub fn sweep() {
  if catch_up() != :nothing { return }
  @visit.sweep()
  save()
}

pub fn undo() {
  if catch_up() != :nothing { return }
  if @visit.undo() { save() }
}

pub fn redo() {
  if catch_up() != :nothing { return }
  if @visit.redo() { save() }
}

fn save_or_thud() {
  if @visit.refusal is none { save() } else { sound.thud() }
}

fn save() { progress.keep_floor(@visit.floor) }
