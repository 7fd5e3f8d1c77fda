// The chalk on a room's floor. The game's three rules are claims on this type and its methods.
import ./footing { fits }
import ./grid { Cell }
import ./imp { Breed, Imp }
import ./night { dawn, score }
import ./plan { Plan }
import ./refusal { StrokeRefusal }
import ./room { Room }
import ./route { Route }
import ./stroke { Stroke, affordable_part, cost_of, marks_of }
import ./trail { Trail }
import ./way { is_way }

// What would come of a stroke or a furnishing.
pub type Trial<Why> = allowed(Drawing) | refused(Why)

pub type Drawing {
  pub readonly room: Frozen<Room>,
  pub readonly strokes: List<Stroke>,
  pub readonly chalk_left: Int,
  pub readonly routes: List<Route>,
}
  // Every imp has a route to the bed, and no way that's wide enough for it is shorter.
  claim @room.has_routes(marks_in(@strokes), @routes)
  // All of the room's chalk is either in the hand or on the floor.
  claim @chalk_left + @strokes.sum(stroke => stroke.cost) == @room.plan.chalk
  claim @chalk_left >= 0 and every stroke in @strokes { stroke.cost > 0 }
  // Each stroke has the marks and the cost that its trail gives it in this room.
  claim every stroke in @strokes {
    stroke.is_made_in(@room.plan) and not stroke.marks.is_empty()
  }

pub spec fn marks_in(strokes: [Stroke]) -> [Cell] { strokes.flat_map(stroke => stroke.marks) }

// One of these marks is under the body of an imp of this breed, as it stands in its hole.
spec fn is_in_a_hole(plan: Plan, marks: [Cell], breed: Breed) -> Bool {
  any imp in plan.imps { imp.breed == breed and not fits(breed, marks, imp.hole) }
}

fn Drawing.marks(self) -> List<Cell> {
  claim result == marks_in(@strokes)

  @strokes.flat_map(stroke => stroke.marks)
}

// A clean floor.
pub fn Drawing.new(plan: Plan) -> Drawing {
  claim result.room.plan == plan and result.strokes.is_empty()

  room = Room(plan)
  :open(routes) = room.passage([]) else panic("this room's furniture seals an imp out")
  Drawing { room: Frozen.of(room), strokes: [], chalk_left: plan.chalk, routes }
}

// What comes of putting a whole list of strokes on a floor. `too_costly` has what they cost.
pub type Redrawing = drawn(Drawing) | too_costly(Int) | sealed_to(Imp)

// A floor that has all of these strokes at once, which takes one search however many there are.
pub fn drawing_with(plan: Plan, take strokes: List<Stroke>) -> Redrawing {
  spec cost = old strokes.sum(stroke => stroke.cost)
  proved require every stroke in strokes { stroke.is_made_in(plan) and not stroke.marks.is_empty() }
  claim match result {
    :drawn(drawing) => drawing.room.plan == plan and drawing.strokes == old strokes
    :too_costly(total) => total == cost and cost > plan.chalk
    :sealed_to(imp) =>
      cost <= plan.chalk and Room(plan).is_widest_sealed_out(marks_in(old strokes), imp)
  }

  // Strokes that any drawing has can always be drawn in its plan.
  claim every other: Drawing {
    if other.room.plan == plan and other.strokes == old strokes { result is :drawn(_) }
  }

  spent = strokes.sum(stroke => stroke.cost)
  chalk_left = Int(plan.chalk) - spent
  if chalk_left < 0 { return :too_costly(spent) }
  room = Room(plan)
  prove every other: Drawing {
    if other.room.plan == plan and other.strokes == strokes {
      every imp: Imp { not room.seals_out(marks_in(strokes), imp) }
    }
  } by {
    seals_nobody_out(other, room)
  }

  match room.passage(strokes.flat_map(stroke => stroke.marks)) {
    :sealed_to(imp) => :sealed_to(imp)
    :open(routes) => :drawn(Drawing { room: Frozen.of(room), strokes, chalk_left, routes })
  }
}

// None of the refusals applies to this stroke.
pub spec fn Drawing.allows(self, stroke: Stroke) -> Bool {
  not stroke.marks.is_empty()
    and stroke.cost <= @chalk_left
    and every imp in @room.plan.imps { not @room.seals_out(marks_in(@strokes) + stroke.marks, imp) }
}

// The stroke that a hand makes along this trail, which stops where the chalk runs out.
pub fn Drawing.stroke_along(self, trail: Trail) -> Stroke {
  Stroke(@room.plan, affordable_part(@room.plan, trail, @chalk_left))
}

// What would come of drawing along this trail for as long as the chalk lasts. It's the only way to
// add a stroke.
pub fn Drawing.try_stroke(self, trail: Trail) -> Trial<StrokeRefusal> {
  spec plan = @room.plan
  spec part = affordable_part(plan, trail, @chalk_left)
  spec marks = marks_of(plan, part.cells)
  claim (result is :allowed(_)) == @allows(Stroke(plan, part))
  claim if result is :allowed(next) {
    next.room == @room
      and next.strokes == @strokes + [Stroke(plan, part)]
      and next.chalk_left == @chalk_left - cost_of(plan, part.cells)
  }

  // A stroke that could be drawn whole is drawn whole.
  claim if @allows(Stroke(plan, trail)) {
    result is :allowed(next) and next.strokes == @strokes + [Stroke(plan, trail)]
  }

  // A stroke is only refused for a reason that's true.
  claim if result is :refused(refusal) {
    match refusal {
      :leaves_no_mark => marks_of(plan, trail.cells).is_empty()
      :too_little_chalk => cost_of(plan, trail.cells) > @chalk_left and marks.is_empty()
      :seals_out(imp) => @room.is_widest_sealed_out(marks_in(@strokes) + marks, imp)
        and not is_in_a_hole(plan, marks, imp.breed)
      :blocks_hole(imp) => @room.is_widest_sealed_out(marks_in(@strokes) + marks, imp)
        and is_in_a_hole(plan, marks, imp.breed)
    }
  }

  stroke = @stroke_along(trail)
  if stroke.marks.is_empty() {
    return :refused(if stroke.trail == trail { :leaves_no_mark } else { :too_little_chalk })
  }

  prove stroke.cost > 0
  match @room.passage(@marks() + stroke.marks) {
    :sealed_to(imp) => {
      is_under_imp = @room.plan.imps.any(other => {
        other.breed == imp.breed and stroke.marks.any(mark => imp.breed.covers(other.hole, mark))
      })

      :refused(if is_under_imp { :blocks_hole(imp) } else { :seals_out(imp) })
    }
    :open(routes) => {
      chalk_left = @chalk_left - stroke.cost
      :allowed(Drawing { room: @room, strokes: @strokes + [stroke], chalk_left, routes })
    }
  }
}

// Rubs a stroke out, and returns its chalk to the hand.
pub fn Drawing.erase(edit self, index: Int) {
  require 0 <= index < @strokes.size
  claim @chalk_left == old @chalk_left + (old @strokes)[index].cost
  claim @room == old @room and @strokes == (old @strokes)[..index] + (old @strokes)[index + 1..]

  // Erasing is never refused.
  claim never panics
  claim never fails

  @wear_down(index, [])
}

// Puts what's left of a stroke in its place, and settles the difference in chalk.
pub fn Drawing.wear_down(edit self, index: Int, leftovers: [Stroke]) {
  spec was = old @strokes
  spec refund = was[index].cost - leftovers.sum(leftover => leftover.cost)
  proved require 0 <= index < @strokes.size and @chalk_left + refund >= 0
  proved require every mark in marks_in(leftovers) { @strokes[index].marks.has(mark) }
  proved require every leftover in leftovers {
    leftover.is_made_in(@room.plan) and not leftover.marks.is_empty()
  }

  claim @chalk_left == old @chalk_left + refund
  claim @room == old @room and @strokes == was[..index] + leftovers + was[index + 1..]
  claim every mark in marks_in(@strokes) { marks_in(was).has(mark) }
  claim every mark in marks_in(was) {
    marks_in(@strokes).has(mark)
      or (was[index].marks.has(mark) and not marks_in(leftovers).has(mark))
  }

  claim never panics

  @chalk_left += @strokes[index].cost - leftovers.sum(leftover => leftover.cost)
  @strokes = @strokes[..index] + leftovers + @strokes[index + 1..]
  marks = @strokes.flat_map(stroke => stroke.marks)
  passage = @room.passage(marks)

  // The old routes are all still open, so the panic below is out of reach.
  prove every mark in marks { marks_in(old @strokes).has(mark) }
  prove every route in @routes {
    is_way(route.imp, @room.solids + marks, @room.plan.bed, route.cells)
  }

  prove passage is :open(_)

  :open(routes) = passage else panic("less chalk can't seal an imp out")
  @routes = routes
}

pub fn Drawing.lasts_until_dawn(self) -> Bool { score(@routes) == dawn }

// The stroke with the nearest mark, if one is within `reach` cells. The newest wins a tie.
pub fn Drawing.stroke_near(self, cell: Cell, reach: Int) -> Int? {
  claim match result {
    some(index) => 0 <= index < @strokes.size and @strokes[index].is_within(reach, cell)
    none => every stroke in @strokes { not stroke.is_within(reach, cell) }
  }

  claim if result is some(found) {
    any mark in @strokes[found].marks {
      is_nearest(@strokes, found, cell, mark.squared_distance_to(cell))
    }
  }

  var nearest: Int? = none, least = reach * reach
  for index, stroke in @strokes {
    invariant if nearest is none {
      every passed in @strokes[..index] { not passed.is_within(reach, cell) }
    }

    invariant if nearest is some(found) {
      found < index
        and is_nearest(@strokes[..index], found, cell, least)
        and any mark in @strokes[found].marks { mark.squared_distance_to(cell) == least }
    }

    for done, mark in stroke.marks {
      invariant if nearest is some(found) {
        found <= index
          and is_nearest(@strokes[..index], found, cell, least)
          and (any best in @strokes[found].marks { best.squared_distance_to(cell) == least })
          and every passed in stroke.marks[..done] {
            passed.squared_distance_to(cell) >= least + (if found < index { 1 } else { 0 })
          }
      }

      invariant match nearest {
        some(found) => 0 <= found < @strokes.size
          and least <= reach * reach
          and @strokes[found].is_within(reach, cell)
        none => least == reach * reach
      }

      invariant if nearest is none {
        every passed in stroke.marks[..done] { passed.squared_distance_to(cell) > least }
      }

      squared = mark.squared_distance_to(cell)
      if squared <= least { (nearest, least) = (index, squared) }
    }
  }

  nearest
}

// No stroke has a mark that's nearer to the cell than this, and none after `found` has one as near.
spec fn is_nearest(strokes: [Stroke], found: Int, cell: Cell, squared: Int) -> Bool {
  every index, stroke in strokes {
    every mark in stroke.marks {
      other = mark.squared_distance_to(cell)
      if index > found { other > squared } else { other >= squared }
    }
  }
}

// What would spoil the game: no part of an imp is ever on chalk, furniture or a wall.
pub proof fn no_imp_trespasses(drawing: Drawing, route: Route, place: Cell, cell: Cell) {
  require drawing.routes.has(route) and route.cells.has(place)
  require route.imp.breed.covers(place, cell)
  claim not drawing.room.plan.is_solid(cell)
  claim every stroke in drawing.strokes { not stroke.marks.has(cell) }

  // The route fits past all of the marks together, and so past each stroke's.
  prove not marks_in(drawing.strokes).has(cell)
}

// However a drawing was made, it can be made again by drawing its strokes in order.
pub proof fn next_stroke_is_allowed(whole: Drawing, part: Drawing) {
  require part.room.plan == whole.room.plan
  require part.strokes.is_prefix_of(whole.strokes) and part.strokes.size < whole.strokes.size
  claim part.allows(whole.strokes[part.strokes.size])

  marks = marks_in(part.strokes) + whole.strokes[part.strokes.size].marks
  prove every mark in marks { marks_in(whole.strokes).has(mark) }
  prove every i, imp in whole.room.plan.imps {
    is_way(imp, part.room.solids + marks, part.room.plan.bed, whole.routes[i].cells)
  }
}

// A drawing's strokes seal nobody out of any room that has its plan.
pub proof fn seals_nobody_out(drawing: Drawing, room: Room) {
  require room.plan == drawing.room.plan
  claim every imp: Imp { not room.seals_out(marks_in(drawing.strokes), imp) }

  prove every i, imp in room.plan.imps {
    is_way(imp, room.solids + marks_in(drawing.strokes), room.plan.bed, drawing.routes[i].cells)
  }
}

// The chalk that's left and the imps' times don't depend on what was rubbed out along the way.
pub proof fn strokes_settle_the_rest(one: Drawing, other: Drawing) {
  require one.room.plan == other.room.plan and one.strokes == other.strokes
  claim one.chalk_left == other.chalk_left
  claim every i, route in one.routes { other.routes[i].length == route.length }

  (marks, bed) = (marks_in(one.strokes), one.room.plan.bed)
  prove every route in one.routes {
    is_way(route.imp, other.room.solids + marks, bed, route.cells)
  }

  prove every route in other.routes { is_way(route.imp, one.room.solids + marks, bed, route.cells) }
}
