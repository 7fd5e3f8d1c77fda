// What's shown of someone else's stroke, for the player to trace.
import ./grid { Cell }
import ./plan { Plan }
import ./stroke { Stroke, marks_of }
import ./trail { Trail }

pub data Hint { marks: List<Cell> }

spec fn Hint.shows(self, cell: Cell) -> Bool { @marks.has(cell) }

// The stroke has made its first mark by this position in its trail, and isn't past its last.
spec fn is_under_way(plan: Plan, trail: [Cell], at: Int) -> Bool {
  (any first in 0..=at { plan.is_bare(trail[first]) })
    and (any last in at..trail.size { plan.is_bare(trail[last]) })
}

pub fn Hint.new(plan: Plan, trail: Trail) -> Hint {
  claim result.marks == marks_of(plan, trail.cells)

  // A gap would make one stroke look like two, which cost more to trace.
  claim every at, cell in trail.cells {
    if is_under_way(plan, trail.cells, at) { result.shows(cell) }
  }

  // It shows nothing else.
  claim every cell: Cell {
    if result.shows(cell) {
      any at, passed in trail.cells { passed == cell and is_under_way(plan, trail.cells, at) }
    }
  }

  Hint { marks: Stroke(plan, trail).marks }
}
