// What a way to the bed is, and what makes one the shortest. Only claims use these.
import ./footing { fits }
import ./grid { Area, Cell, step_length }
import ./imp { Imp }

// A way goes from the imp's hole to the bed, a step at a time, through cells where it fits.
pub spec fn is_way(imp: Imp, solids: [Cell], bed: Area, cells: [Cell]) -> Bool {
  cells.size > 0
    and cells[0] == imp.hole
    and bed.has(cells[cells.size - 1])
    and (every i in 0..cells.size { fits(imp.breed, solids, cells[i]) })
    and (every i in 1..cells.size { cells[i].is_next_to(cells[i - 1]) })
}

pub spec fn length_of(cells: [Cell]) -> Int {
  claim result >= 0

  last = cells.size - 1
  if last < 1 {
    0
  } else {
    length_of(cells[..last]) + step_length(cells[last - 1], cells[last])
  }
}

pub spec fn is_shortest_way(imp: Imp, solids: [Cell], bed: Area, cells: [Cell]) -> Bool {
  is_way(imp, solids, bed, cells) and every other: List<Cell> {
    if is_way(imp, solids, bed, other) { length_of(cells) <= length_of(other) }
  }
}

pub spec fn is_sealed_out(imp: Imp, solids: [Cell], bed: Area) -> Bool {
  every cells: List<Cell> { not is_way(imp, solids, bed, cells) }
}
