// A stroke of chalk, and what it costs.
import ./grid { Cell, step_length }
import ./plan { Plan }
import ./trail { Trail }

// Putting the chalk down costs a crumb, or a row of dots would always beat a line.
pub const crumb = 30

// `trail` has every cell that the hand passed over, and `marks` has those that took the chalk.
pub data Stroke { trail: Trail, marks: List<Cell>, cost: Int }

pub fn Stroke.new(plan: Plan, trail: Trail) -> Stroke {
  claim result.trail == trail and result.marks == marks_of(plan, trail.cells)
  claim result.cost == cost_of(plan, trail.cells)

  var cost = 0
  for at in 0..trail.cells.size { cost += cost_at(plan, trail.cells, at) }

  Stroke { trail, marks: trail.cells.filter(cell => plan.is_bare(cell)), cost }
}

pub spec fn Stroke.is_made_in(self, plan: Plan) -> Bool {
  @marks == marks_of(plan, @trail.cells) and @cost == cost_of(plan, @trail.cells)
}

pub spec fn Stroke.is_within(self, reach: Int, cell: Cell) -> Bool {
  any mark in @marks { mark.squared_distance_to(cell) <= reach * reach }
}

pub spec fn marks_of(plan: Plan, trail: [Cell]) -> [Cell] {
  trail.filter(cell => plan.is_bare(cell))
}

// A stroke costs a crumb, and the length of each step that lands on bare floor.
pub spec fn cost_of(plan: Plan, trail: [Cell]) -> Int {
  claim result >= 0

  last = trail.size - 1
  if last < 1 { return crumb * trail.size }
  step = if plan.is_bare(trail[last]) { step_length(trail[last - 1], trail[last]) } else { 0 }
  cost_of(plan, trail[..last]) + step
}

fn cost_at(plan: Plan, trail: [Cell], at: Int) -> Int {
  if at == 0 { return crumb }
  if plan.is_bare(trail[at]) { step_length(trail[at - 1], trail[at]) } else { 0 }
}

// The part of a trail that's drawn before the chalk runs out.
pub fn affordable_part(plan: Plan, trail: Trail, chalk: Int) -> Trail {
  claim result.cells.is_prefix_of(trail.cells)
  claim result.cells.is_empty() or cost_of(plan, result.cells) <= chalk

  // It stops no sooner than it has to.
  claim every size in result.cells.size + 1..=trail.cells.size {
    cost_of(plan, trail.cells[..size]) > chalk
  }

  var left = chalk
  for at in 0..trail.cells.size {
    left -= cost_at(plan, trail.cells, at)
    if left < 0 { return trail.cut_to(at) }
  }

  trail
}

// A trail makes the same stroke in any two rooms where the same cells of it are bare.
pub proof fn only_bare_floor_counts(one: Plan, other: Plan, trail: [Cell]) {
  require every cell in trail { one.is_bare(cell) == other.is_bare(cell) }
  claim marks_of(one, trail) == marks_of(other, trail)
    and cost_of(one, trail) == cost_of(other, trail)

  if trail.size > 0 { only_bare_floor_counts(one, other, trail[..trail.size - 1]) }
}
