// A stroke of chalk, and what it costs.
import ./grid { Cell, line_after, step_length }
import ./plan { Plan }

// Putting the chalk down costs a crumb, or a row of dots would always beat a line.
pub const crumb = 30

// `trail` has every cell that the hand passed over, and `marks` has those that took the chalk.
pub data Stroke { trail: List<Cell>, marks: List<Cell>, cost: Int }

pub fn Stroke.new(plan: Plan, trail: [Cell]) -> Stroke {
  claim result.trail == trail and result.marks == marks_of(plan, trail)
  claim result.cost == cost_of(plan, trail)

  var cost = 0
  for at in 0..trail.size { cost += cost_at(plan, trail, at) }

  Stroke { trail, marks: trail.filter(cell => plan.is_bare(cell)), cost }
}

pub spec fn marks_of(plan: Plan, trail: [Cell]) -> [Cell] {
  trail.filter(cell => plan.is_bare(cell))
}

// A stroke costs a crumb, and the length of each step that lands on bare floor.
pub spec fn cost_of(plan: Plan, trail: [Cell]) -> Int {
  claim result >= 0

  last = trail.size - 1
  if last < 1 { return crumb * trail.size }
  step = if plan.is_bare(trail[last]) { step_length(trail[last - 1], trail[last]) } else { 0 }
  cost_of(plan, trail[..last]) + step
}

fn cost_at(plan: Plan, trail: [Cell], at: Int) -> Int {
  if at == 0 { return crumb }
  if plan.is_bare(trail[at]) { step_length(trail[at - 1], trail[at]) } else { 0 }
}

// The part of a trail that's drawn before the chalk runs out.
pub fn affordable_part(plan: Plan, trail: [Cell], chalk: Int) -> List<Cell> {
  claim result.is_prefix_of(trail) and (result.is_empty() or cost_of(plan, result) <= chalk)

  // It stops no sooner than it has to.
  claim every size in result.size + 1..=trail.size { cost_of(plan, trail[..size]) > chalk }

  var left = chalk
  for at in 0..trail.size {
    left -= cost_at(plan, trail, at)
    if left < 0 { return trail[..at] }
  }

  trail
}

// Carries a trail on to `to`, in a straight line. A slow hand crosses the grid in stair steps, and
// a shaky one goes back and forth, so both are smoothed out before they can cost any chalk.
pub fn extend_trail(edit trail: List<Cell>, to: Cell) {
  from = trail.last() else return trail.push(to)
  for cell in line_after(from, to) {
    if trail is [.., before, _] and (cell == before or cell.is_next_to(before)) { _ = trail.pop() }
    if trail.last() != cell { trail.push(cell) }
  }
}

pub fn trail_through(corners: [Cell]) -> List<Cell> {
  var trail = List<Cell>()
  for corner in corners { extend_trail(edit trail, corner) }
  trail
}
