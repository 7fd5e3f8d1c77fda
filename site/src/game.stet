// The room that's being played, and the drawing on its floor.
import ./level { Level }
import ./progress
import ./rules/dare { Dare }
import ./rules/furnishing { Change }
import ./rules/grid { Cell }
import ./rules/house { House }
import ./rules/night { first_arrival }
import ./rules/trail { Trail }
import ./rules/visit { Visit }
import ./sound

pub var visit = visit_to(or_garret(progress.ledger.level))

var house = House()

pub live level = @visit.floor.level
pub live drawing = @visit.floor.drawing
pub live dare = @visit.floor.dare
pub live plan = @drawing.room.plan

// In the Guest Room, this gives the hints and the time to beat.
pub live senders_drawing = @dare?.senders_drawing()
pub live to_beat = @senders_drawing.map(theirs => first_arrival(theirs.routes))

live saved = progress.ledger.entry_in(@level)

// Whatever has been drawn, rubbed out, furnished, undone or redone has been saved.
tested claim if @visit.history.can_undo() or @visit.history.can_redo() {
  @saved == @visit.floor.entry()
}

// If another tab changes this room, this one follows it, so that neither undoes the other's work.
task follow_other_tabs {
  restart on @saved

  follow_the_ledger()
}

fn follow_the_ledger() {
  if @saved != @visit.floor.entry() { @visit = visit_to(or_garret(@level)) }
}

// A tab that was busy or asleep may not have heard of another's save. Returns true if that has
// changed this room, in which case Undo starts afresh.
fn catch_up() -> ignorable Bool {
  known = @saved
  progress.read_again()
  if @saved == known { return false }
  @visit = visit_to(or_garret(@level))
  true
}

// The Guest Room goes if its saved dare is lost.
fn or_garret(room: Level) -> Level {
  if progress.ledger.has_room(room) { room } else { :garret }
}

fn visit_to(room: Level) -> Visit {
  claim result.floor.level == room and result.floor == progress.ledger.floor_in(room)
  claim not result.history.can_undo() and not result.history.can_redo()

  Visit(progress.ledger.floor_in(room))
}

pub fn enter(next: Level) {
  if next == @level { return }
  progress.read_again()
  if not progress.ledger.has_room(next) { return }
  entered = @house.enter(next, progress.ledger)
  @house.leave(replace(edit @visit, entered))
  progress.keep_level(next)
}

pub fn take_up(sent: Dare) {
  progress.keep_dare(sent)
  enter(:guest)
  follow_the_ledger()

  // This tab may have been in the Guest Room already, while another went elsewhere.
  progress.keep_level(:guest)
}

pub fn draw(trail: Trail) {
  dared = copy @dare
  catch_up()

  // A stroke that was meant for one dare is no use in another.
  if @dare != dared { return }
  @visit.draw(trail)
  if @visit.refusal is none { save() } else { sound.thud() }
}

// A change names the very thing that it moves or removes, so it can't take one that's unseen.
pub fn furnish(change: Change) {
  catch_up()
  @visit.furnish(change)
  if @visit.refusal is none { save() } else { sound.thud() }
}

pub fn forget_refusal() { @visit.forget_refusal() }

// The rag, the thumb and a sweep mustn't take a stroke that the player hasn't seen.
pub fn erase(index: Int) {
  if catch_up() { return }
  @visit.erase(index)
  save()
}

pub fn rub(place: Cell) {
  if catch_up() { return }
  @visit.rub(place)
  if @visit.refusal is none { save() } else { sound.thud() }
}

pub fn sweep() {
  if catch_up() { return }
  @visit.sweep()
  save()
}

pub fn step_back() {
  catch_up()
  if @visit.undo() { save() }
}

pub fn step_forward() {
  catch_up()
  if @visit.redo() { save() }
}

fn save() { progress.keep_floor(@visit.floor) }
