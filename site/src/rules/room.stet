// A room that's ready to be searched.
import ./footing { Footing }
import ./grid { Cell, all_cells }
import ./imp { Imp }
import ./plan { Plan }
import ./route { Route, is_shortest_route, shortest_route }
import ./way { is_sealed_out }

// Each imp's footing among the furniture is worked out once. Furnishing makes a new Room.
pub type Room {
  pub readonly plan: Plan,
  pub readonly solids: ProofOnly<List<Cell>>,
  footings: List<Footing>,
}
  claim every cell: Cell { @solids.has(cell) == @plan.is_solid(cell) }
  claim @footings.size == @plan.imps.size
  claim every i, footing in @footings {
    footing.breed == @plan.imps[i].breed and footing.solids == @solids
  }

pub type Passage = open(List<Route>) | sealed_to(Imp)

pub fn Room.new(plan: Plan) -> Room {
  claim result.plan == plan

  solids = all_cells().filter(cell => plan.is_solid(cell))
  footings = plan.imps.map(imp => Footing(imp.breed).blocked_by(solids))
  Room { plan, solids: proof_only(solids), footings }
}

// There's a route for each imp, in order, and each is that imp's shortest past these marks.
pub spec fn Room.has_routes(self, marks: [Cell], routes: [Route]) -> Bool {
  routes.size == @plan.imps.size and every i, route in routes {
    route.imp == @plan.imps[i] and is_shortest_route(route, @solids + marks, @plan.bed)
  }
}

pub spec fn Room.seals_out(self, marks: [Cell], imp: Imp) -> Bool {
  @plan.imps.has(imp) and is_sealed_out(imp, @solids + marks, @plan.bed)
}

// These marks seal this imp out, and none that's wider.
pub spec fn Room.is_widest_sealed_out(self, marks: [Cell], imp: Imp) -> Bool {
  @seals_out(marks, imp) and every other in @plan.imps {
    if @seals_out(marks, other) { other.breed.width() <= imp.breed.width() }
  }
}

// How the imps would get to the bed, if these cells were marked with chalk.
pub fn Room.passage(self, marks: [Cell]) -> Passage {
  claim match result {
    :open(routes) => @has_routes(marks, routes)
    :sealed_to(imp) => @is_widest_sealed_out(marks, imp)
  }

  var routes = List<Route>(), widest_sealed: Imp? = none
  for i, imp in @plan.imps {
    // Once an imp is sealed out, only a wider one can change the answer.
    if widest_sealed is some(sealed) and imp.breed.width() <= sealed.breed.width() { continue }
    match shortest_route(imp, @footings[i].blocked_by(marks), @plan.bed) {
      some(route) => routes.push(route)
      none => widest_sealed = imp
    }
  }

  if widest_sealed is some(imp) { :sealed_to(imp) } else { :open(routes) }
}
