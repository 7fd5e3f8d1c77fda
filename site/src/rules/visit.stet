// A stay in one room, and all that the player can do to its floor.
import extra/undo { History }
import ./drawing { Drawing, marks_in }
import ./floor { Floor }
import ./furnishing { Change, try_furnishing }
import ./grid { Cell }
import ./refusal { Refusal }
import ./thumb { rub_at }
import ./trail { Trail }

const max_undo_steps = 200

pub type Visit {
  pub readonly floor: Floor,
  pub readonly history: History<Floor>,

  // Why the latest stroke, rub or furnishing was refused, until the player moves on.
  pub readonly refusal: Refusal?,
}
  claim @history.max_steps == max_undo_steps

pub fn Visit.new(take floor: Floor) -> Visit {
  claim result.floor == floor and result.refusal is none
  claim not result.history.can_undo() and not result.history.can_redo()

  Visit { floor, history: History.new(max_steps: max_undo_steps), refusal: none }
}

// The floor that Undo would bring back.
spec fn Visit.floor_behind(self) -> Floor? {
  var history = @history, floor = @floor
  has_moved = history.undo(edit floor)
  if has_moved { floor } else { none }
}

// The floor that Redo would bring back.
spec fn Visit.floor_ahead(self) -> Floor? {
  var history = @history, floor = @floor
  has_moved = history.redo(edit floor)
  if has_moved { floor } else { none }
}

// A change stays in the room, can be undone in one step, and leaves nothing to redo.
spec fn Visit.is_one_change_after(self, earlier: Visit) -> Bool {
  @floor.level == earlier.floor.level
    and @floor_behind() == earlier.floor
    and @floor_ahead() is none
    and @refusal is none
}

pub fn Visit.draw(edit self, trail: Trail) {
  claim match old @floor.drawing.try_stroke(trail) {
    :allowed(next) => @floor.drawing == next and @is_one_change_after(old self)
    :refused(why) => identical(self, Visit { ..old self, refusal: :stroke(why) })
  }

  match @floor.drawing.try_stroke(trail) {
    :allowed(next) => @change_to(next)
    :refused(why) => @refusal = :stroke(why)
  }
}

pub fn Visit.furnish(edit self, change: Change) {
  spec was = old @floor.drawing
  claim if @floor.level != :spare {
    identical(self, old self)
  } else {
    match try_furnishing(was, change) {
      :allowed(next) if next.room.plan == was.room.plan =>
        identical(self, Visit { ..old self, refusal: none })
      :allowed(next) => @floor.drawing == next and @is_one_change_after(old self)
      :refused(why) => identical(self, Visit { ..old self, refusal: :furnishing(why) })
    }
  }

  // Whatever comes of it, each stroke keeps its marks, and what erasing it returns.
  claim @floor.level == old @floor.level and @floor.drawing.strokes == was.strokes

  if @floor.level != :spare { return }
  match try_furnishing(@floor.drawing, change) {
    :allowed(next) if next.room.plan == @floor.drawing.room.plan => @refusal = none
    :allowed(next) => @change_to(next)
    :refused(why) => @refusal = :furnishing(why)
  }
}

pub fn Visit.forget_refusal(edit self) {
  claim identical(self, Visit { ..old self, refusal: none })

  @refusal = none
}

pub fn Visit.erase(edit self, index: Int) {
  spec was = old @floor.drawing
  require 0 <= index < @floor.drawing.strokes.size
  claim @floor.drawing.strokes == was.strokes.without(index)
  claim @floor.drawing.chalk_left == was.chalk_left + was.strokes[index].cost
  claim @is_one_change_after(old self)
  claim never panics

  var next = @floor.drawing
  next.erase(index)
  @change_to(next)
}

// Lifts the thumb at this place.
pub fn Visit.rub(edit self, hand: Cell) {
  spec was = old @floor.drawing
  claim match rub_at(was, hand) {
    none => identical(self, old self)
    some(rub) if was.chalk_left + rub.refund < 0 =>
      identical(self, Visit { ..old self, refusal: :rub })
    some(rub) => @is_one_change_after(old self)
      and @floor.drawing.room == was.room
      and @floor.drawing.chalk_left == was.chalk_left + rub.refund
      and @floor.drawing.strokes
        == was.strokes[..rub.index] + rub.leftovers + was.strokes[rub.index + 1..]
  }

  // Whatever comes of it, no mark is added, and none goes that's more than 4 inches away.
  claim every mark in marks_in(@floor.drawing.strokes) { marks_in(was.strokes).has(mark) }
  claim every mark in marks_in(was.strokes) {
    marks_in(@floor.drawing.strokes).has(mark) or mark.squared_distance_to(hand) <= 4 * 4
  }

  rub = rub_at(@floor.drawing, hand) else return
  if not rub.is_affordable_in(@floor.drawing) {
    @refusal = :rub
    return
  }

  var next = @floor.drawing
  next.wear_down(rub.index, rub.leftovers)
  @change_to(next)
}

pub fn Visit.sweep(edit self) {
  claim @floor.drawing.strokes.is_empty()
  claim @floor.drawing.chalk_left == @floor.drawing.room.plan.chalk
  claim @floor.drawing.room.plan == old @floor.drawing.room.plan
  claim if old @floor.drawing.strokes.is_empty() {
    identical(self, old self)
  } else {
    @is_one_change_after(old self)
  }

  if not @floor.drawing.strokes.is_empty() { @change_to(Drawing(@floor.drawing.room.plan)) }
}

// Returns false if there's nothing to undo.
pub fn Visit.undo(edit self) -> Bool {
  claim result == (old @floor_behind() is not none)
  claim if result {
    old @floor_behind() == @floor and @floor_ahead() == old @floor and @refusal is none
  } else {
    identical(self, old self)
  }

  if not @history.undo(edit @floor) { return false }
  @refusal = none
  true
}

// Returns false if there's nothing to redo.
pub fn Visit.redo(edit self) -> Bool {
  claim result == (old @floor_ahead() is not none)
  claim if result {
    old @floor_ahead() == @floor and @floor_behind() == old @floor and @refusal is none
  } else {
    identical(self, old self)
  }

  if not @history.redo(edit @floor) { return false }
  @refusal = none
  true
}

fn Visit.change_to(edit self, take next: Drawing) {
  proved require @floor.level.admits(next.room.plan)
  proved require @floor.level == :spare or next.room.plan == @floor.drawing.room.plan
  claim @floor.drawing == next and @is_one_change_after(old self)

  floor = Floor(@floor.level, next, dare: @floor.dare)
  @history.record(replace(edit @floor, floor))
  @refusal = none
}
