// How far each cell is from the bed, for an imp of one width. The distances spread out from the
// bed in waves, and a cell joins the next wave whenever a shorter way is found for it.
import ./footing { Footing }
import ./grid { Area, Cell, cell_count, columns, diagonal_step, rows, step_length }

const unreached = -1

// For each cell that has been reached, how far it has to go and which cell comes next.
pub type Survey { distances: List<i32>, next_cells: List<Cell> }
  where distances.size == cell_count and next_cells.size == cell_count
  // No distance has more steps than there are cells that have been reached, so none overflows.
  claim every distance in @distances { distance <= diagonal_step * count_reached(@distances) }

spec fn count_reached(distances: [i32]) -> Int { distances.count(distance => distance > unreached) }

pub fn Survey.has_reached(self, cell: Cell) -> Bool { @distance(cell) > unreached }

pub fn Survey.distance(self, cell: Cell) -> i32 { @distances[cell.index()] }

pub fn Survey.next(self, cell: Cell) -> Cell { @next_cells[cell.index()] }

// No distance is too short: following `next` gets to the bed within it.
pub spec fn is_sound(survey: Survey, footing: Footing, bed: Area) -> Bool {
  every cell: Cell {
    next = survey.next(cell)
    leads_on = next.is_next_to(cell)
      and survey.has_reached(next)
      and survey.distance(next) + step_length(cell, next) <= survey.distance(cell)
    if survey.has_reached(cell) { footing.has(cell) and (bed.has(cell) or leads_on) }
  }
}

pub spec fn starts_at_bed(survey: Survey, footing: Footing, bed: Area) -> Bool {
  every cell: Cell {
    if bed.has(cell) and footing.has(cell) { survey.distance(cell) == 0 }
  }
}

// Stepping from `neighbor` to `cell` is no short cut.
pub spec fn is_settled(survey: Survey, footing: Footing, cell: Cell, neighbor: Cell) -> Bool {
  if survey.has_reached(cell) and cell.is_next_to(neighbor) and footing.has(neighbor) {
    survey.has_reached(neighbor)
      and survey.distance(neighbor) <= survey.distance(cell) + step_length(neighbor, cell)
  }
}

pub fn Survey.new(footing: Footing, bed: Area) -> Survey {
  claim is_sound(result, footing, bed) and starts_at_bed(result, footing, bed)
  claim every cell: Cell {
    every neighbor: Cell { is_settled(result, footing, cell, neighbor) }
  }

  var wave = bed.cells().filter(cell => footing.has(cell))
  var survey = starting_at(wave)
  while not wave.is_empty() {
    var next_wave = List<Cell>()
    for done, from in wave {
      invariant is_sound(survey, footing, bed) and starts_at_bed(survey, footing, bed)

      // Only a cell that's still waiting in a wave can have a short cut to offer.
      invariant every cell: Cell {
        every neighbor: Cell {
          is_settled(survey, footing, cell, neighbor)
            or wave[done..].has(cell)
            or next_wave.has(cell)
        }
      }

      survey.spread(from, footing, bed, edit next_wave)
    }

    wave = next_wave
  }

  survey
}

fn starting_at(goals: [Cell]) -> Survey {
  claim every cell: Cell {
    result.distance(cell) == if goals.has(cell) { 0 } else { unreached }
  }

  var distances = List.filled(cell_count, i32(unreached))
  for goal in goals { distances[goal.index()] = 0 }
  Survey { distances, next_cells: List.filled(cell_count, Cell(0, 0)) }
}

// Offers each neighbor the way through `from`, and adds those that take it to the wave.
fn Survey.spread(edit self, from: Cell, footing: Footing, bed: Area, edit wave: List<Cell>) {
  proved require is_sound(self, footing, bed)
  claim is_sound(self, footing, bed) and only_improves(old self, self, old wave, wave)
  claim every neighbor: Cell { is_settled(self, footing, from, neighbor) }

  if not @has_reached(from) { return }
  here = @distance(from)
  for y in max(from.y - 1, 0)..min(from.y + 2, rows) {
    invariant is_sound(self, footing, bed) and only_improves(old self, self, old wave, wave)

    for x in max(from.x - 1, 0)..min(from.x + 2, columns) {
      invariant @distance(from) == here
      invariant every cell: Cell {
        if cell.is_before(x, y) { is_settled(self, footing, from, cell) }
      }

      // Most neighbors are turned down. Naming the cell first would allocate one for each of them.
      distance = here + i32(step_length(Cell(x, y), from))
      if unreached < @distance(Cell(x, y)) <= distance or not footing.has(Cell(x, y)) { continue }
      @record(Cell(x, y), distance, from)
      wave.push(Cell(x, y))
    }
  }
}

fn Survey.record(edit self, cell: Cell, distance: i32, next: Cell) {
  proved require 0 <= distance <= @distance(next) + diagonal_step
  proved require distance <= @distance(cell) or not @has_reached(cell)
  claim @distance(cell) == distance and @next(cell) == next
  claim every other: Cell {
    if other != cell {
      @distance(other) == (old self).distance(other) and @next(other) == (old self).next(other)
    }
  }

  @distances[cell.index()] = distance
  @next_cells[cell.index()] = next
}

// No distance grows, no cell leaves the wave, and each cell whose distance changed has joined it.
spec fn only_improves(before: Survey, after: Survey, old_wave: [Cell], wave: [Cell]) -> Bool {
  every cell: Cell {
    (if before.has_reached(cell) { 0 <= after.distance(cell) <= before.distance(cell) })
      and (wave.has(cell)
        or (after.distance(cell) == before.distance(cell) and not old_wave.has(cell)))
  }
}
