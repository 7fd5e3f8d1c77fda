// The rooms that the player has left, each of which keeps its Undo and Redo.
import ../level { Level }
import ./ledger { Ledger }
import ./visit { Visit }

pub type House { visits: Map<Level, Visit> }
  claim every level, visit in @visits { visit.floor.level == level and visit.refusal is none }

pub fn House.new() -> House { House { visits: Map() } }

pub fn House.leave(edit self, take visit: Visit) {
  spec level = old visit.floor.level
  claim @visits.get(level) is some(kept) and resumes(kept, old visit)
  claim @differs_only_in(level, old self)

  visit.forget_refusal()
  room = visit.floor.level
  @visits[room] = visit
}

// Goes on with the last visit to this room, unless another tab has changed it since.
pub fn House.enter(edit self, level: Level, ledger: Ledger) -> Visit {
  claim result.floor.level == level and result.refusal is none
  claim if (old @visits).get(level) is some(last) and ledger.holds(last.floor) {
    resumes(result, last)
  } else {
    result.floor == ledger.floor_in(level)
      and not result.history.can_undo()
      and not result.history.can_redo()
  }

  claim @differs_only_in(level, old self)

  if @visits.swap_remove(level) is some(last) and ledger.holds(last.floor) { return last }
  Visit(ledger.floor_in(level))
}

// The drawing is the same, and so is all that Undo and Redo would do.
spec fn resumes(visit: Visit, earlier: Visit) -> Bool {
  identical(visit.floor, earlier.floor) and identical(visit.history, earlier.history)
}

spec fn House.differs_only_in(self, level: Level, earlier: House) -> Bool {
  every other: Level {
    other == level or identical(@visits.get(other), earlier.visits.get(other))
  }
}
