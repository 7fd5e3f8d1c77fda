// The route that an imp takes.
import ./footing { Footing, fits }
import ./grid { Area, Cell, step_length }
import ./imp { Imp }
import ./survey { Survey, is_settled, starts_at_bed }
import ./way { is_sealed_out, is_shortest_way, is_way, length_of }

pub data Route { imp: Imp, cells: List<Cell>, length: Int }

pub spec fn is_shortest_route(route: Route, solids: [Cell], bed: Area) -> Bool {
  is_shortest_way(route.imp, solids, bed, route.cells) and route.length == length_of(route.cells)
}

// Returns none if the imp has no way to the bed.
pub fn shortest_route(imp: Imp, footing: Footing, bed: Area) -> Route? {
  proved require footing.breed == imp.breed
  claim match result {
    some(route) => route.imp == imp and is_shortest_route(route, footing.solids, bed)
    none => is_sealed_out(imp, footing.solids, bed)
  }

  survey = Survey(footing, bed)
  prove every way: List<Cell> {
    if is_way(imp, footing.solids, bed, way) { 0 <= survey.distance(imp.hole) <= length_of(way) }
  } by {
    no_way_is_shorter(survey, imp, footing, bed, way, 0)
  }

  if not survey.has_reached(imp.hole) { return none }

  var cell = imp.hole, cells: List<Cell> = [imp.hole], length = 0
  while not bed.has(cell) {
    invariant cells.size > 0 and cells[0] == imp.hole and cells[cells.size - 1] == cell
    invariant every i in 0..cells.size { fits(imp.breed, footing.solids, cells[i]) }
    invariant every i in 1..cells.size { cells[i].is_next_to(cells[i - 1]) }
    invariant survey.has_reached(cell) and length == length_of(cells)
    invariant length + survey.distance(cell) <= survey.distance(imp.hole)

    length += step_length(cell, survey.next(cell))
    cell = survey.next(cell)
    cells.push(cell)
  }

  Route { imp, cells, length }
}

// Working back from the bed, the survey's distance is never more than what's left of the way.
proof fn no_way_is_shorter(
  survey: Survey,
  imp: Imp,
  footing: Footing,
  bed: Area,
  way: [Cell],
  at: Int,
) {
  require footing.breed == imp.breed and starts_at_bed(survey, footing, bed)
  require every cell: Cell {
    every neighbor: Cell { is_settled(survey, footing, cell, neighbor) }
  }

  require is_way(imp, footing.solids, bed, way) and 0 <= at < way.size
  claim 0 <= survey.distance(way[at]) <= length_of(way) - length_of(way[..at + 1])
  decreases way.size - at

  if at + 1 < way.size { no_way_is_shorter(survey, imp, footing, bed, way, at + 1) }
}
