// What's shown of someone else's stroke, for the player to trace.
import ./grid { Cell }
import ./plan { Plan }
import ./stroke { Stroke, marks_of }
import ./trail { Trail }

// `crossed` has the furniture, bed and wall that the stroke passed over between its marks.
pub data Hint { marks: List<Cell>, crossed: List<Cell> }

spec fn Hint.shows(self, cell: Cell) -> Bool { @marks.has(cell) or @crossed.has(cell) }

// The stroke has made its first mark by this position in its trail, and isn't past its last.
spec fn is_under_way(plan: Plan, trail: [Cell], at: Int) -> Bool {
  (any first in 0..=at { plan.is_bare(trail[first]) })
    and (any last in at..trail.size { plan.is_bare(trail[last]) })
}

pub fn Hint.new(plan: Plan, trail: Trail) -> Hint {
  claim result.marks == marks_of(plan, trail.cells)
  claim every cell in result.crossed { not plan.is_bare(cell) }

  // A gap would make one stroke look like two, which cost more to trace.
  claim every at, cell in trail.cells {
    if is_under_way(plan, trail.cells, at) { result.shows(cell) }
  }

  // It shows nothing else.
  claim every cell: Cell {
    if result.shows(cell) {
      any at, passed in trail.cells { passed == cell and is_under_way(plan, trail.cells, at) }
    }
  }

  first = trail.cells.find_where(cell => plan.is_bare(cell))
    else return Hint { marks: [], crossed: [] }
  last = trail.cells.find_last_where(cell => plan.is_bare(cell)) else panic("there's a mark")

  // Crossing costs no chalk, so a dare can do it without end. Each cell is only painted once.
  var crossed = Set<Cell>()
  for at in first..last {
    invariant every cell in crossed {
      not plan.is_bare(cell) and any passed in first..at { trail.cells[passed] == cell }
    }

    invariant every passed in first..at {
      plan.is_bare(trail.cells[passed]) or crossed.has(trail.cells[passed])
    }

    if not plan.is_bare(trail.cells[at]) { crossed.add(trail.cells[at]) }
  }

  Hint { marks: Stroke(plan, trail).marks, crossed: crossed.into_list() }
}
