// Changes to a room's layout, and why one may be refused.
import ./drawing { Drawing, Trial, drawing_with, marks_in }
import ./footing { fits }
import ./grid { Area, Cell, Column, Row }
import ./imp { Imp }
import ./layout { Flaw, first_hole, flaw_in, is_on_the_outline, last_hole, max_inches, min_inches }
import ./plan { Kind, Piece, Plan }
import ./refusal { FurnishingRefusal }
import ./room { Room }
import ./stroke { Stroke, only_bare_floor_counts }

pub type Change =
  | put_down(Piece)
  | move_piece(Piece, Shift)
  | move_bed(Shift)
  | add_hole(Imp)
  | remove_piece(Piece)
  | remove_hole(Imp)
  // This is in inches, and is none if what was asked for isn't a whole number.
  | set_chalk(Int?)

pub data Shift { across: i16, down: i16 }

pub fn Shift.new(from: Cell, to: Cell) -> Shift {
  Shift { across: i16(to.x - from.x), down: i16(to.y - from.y) }
}

// The piece that's put down by dragging from one corner to the other.
pub fn piece_between(kind: Kind, one: Cell, other: Cell) -> Piece {
  (across, down) = ((one.x - other.x).abs() + 1, (one.y - other.y).abs() + 1)
  (width, height) = if kind.is_round {
    (min(across, down), min(across, down))
  } else {
    (across, down)
  }

  Piece { kind, area: Area(min(one.x, other.x), min(one.y, other.y), u8(width), u8(height)) }
}

// Where an imp stands if its mousehole is asked for at this place.
pub fn hole_nearest(place: Cell) -> Cell {
  claim is_on_the_outline(result)
  claim every cell: Cell {
    if is_on_the_outline(cell) {
      result.squared_distance_to(place) <= cell.squared_distance_to(place)
    }
  }

  inside = Cell(place.x.clamp(first_hole.x, last_hole.x), place.y.clamp(first_hole.y, last_hole.y))
  match inside.nearest_edge() {
    :top => Cell(inside.x, first_hole.y)
    :right => Cell(last_hole.x, inside.y)
    :bottom => Cell(inside.x, last_hole.y)
    :left => Cell(first_hole.x, inside.y)
  }
}

// The plan with the change made, right or wrong. It only fails if no Plan could hold the result.
fn Change.made_in(self, plan: Plan) -> Plan fails Flaw {
  var next = plan
  match self {
    :put_down(piece) => next.furniture.push(piece)
    :move_piece(piece, shift) => if plan.furniture.find(piece) is some(index) {
      next.furniture[index].area = shifted(piece.area, shift)
    }
    :move_bed(shift) => next.bed = shifted(plan.bed, shift)
    :add_hole(imp) => next.imps.push(imp)
    :remove_piece(piece) => next.furniture.retain(other => other != piece)
    :remove_hole(imp) => next.imps.retain(other => other != imp)
    :set_chalk(some(inches)) if min_inches <= inches <= max_inches => next.chalk = u16(10 * inches)
    :set_chalk(_) => fail Flaw.chalk_amount
  }

  next
}

fn shifted(area: Area, shift: Shift) -> Area fails Flaw {
  left = Column.of(area.left + shift.across) else fail Flaw.off_the_floor
  top = Row.of(area.top + shift.down) else fail Flaw.off_the_floor
  Area { ..area, left, top }
}

// Going from one plan to the next would cover this stroke's chalk, if only with an imp, or uncover
// floor that it passed over.
spec fn disturbs(plan: Plan, next: Plan, stroke: Stroke) -> Bool {
  (any cell in stroke.trail.cells { plan.is_bare(cell) != next.is_bare(cell) })
    or (any imp in next.imps { not fits(imp.breed, stroke.marks, imp.hole) })
}

fn is_in_the_way(stroke: Stroke, plan: Plan, next: Plan) -> Bool {
  claim result == disturbs(plan, next, stroke)

  stroke.trail.cells.any(cell => plan.is_bare(cell) != next.is_bare(cell))
    or next.imps.any(imp => stroke.marks.any(mark => imp.breed.covers(imp.hole, mark)))
}

// What would come of making this change to the drawing's room.
pub fn try_furnishing(drawing: Drawing, change: Change) -> Trial<FurnishingRefusal> {
  // Furnishing never changes a stroke's marks, or what erasing it returns.
  claim if result is :allowed(next) {
    next.strokes == drawing.strokes and flaw_in(next.room.plan) is none
  }

  plan = change.made_in(drawing.room.plan) catch flaw { return :refused(:flawed(flaw)) }
  refitted(drawing, plan)
}

fn refitted(drawing: Drawing, plan: Plan) -> Trial<FurnishingRefusal> {
  spec was = drawing.room.plan
  spec cost = drawing.strokes.sum(stroke => stroke.cost)
  spec is_clear = flaw_in(plan) is none
    and every stroke in drawing.strokes { not disturbs(was, plan, stroke) }

  // A refusal's reason is true, and no earlier one is. Any other change is allowed.
  claim match result {
    :refused(:flawed(flaw)) => flaw_in(plan) == flaw
    :refused(:disturbs(strokes)) => flaw_in(plan) is none
      and not strokes.is_empty()
      and strokes == drawing.strokes.filter(stroke => disturbs(was, plan, stroke))
    :refused(:strokes_cost(spent)) => is_clear and spent == cost and cost > plan.chalk
    :refused(:seals_out(imp)) => is_clear
      and cost <= plan.chalk
      and Room(plan).is_widest_sealed_out(marks_in(drawing.strokes), imp)
    :allowed(next) => is_clear and next.room.plan == plan and next.strokes == drawing.strokes
  }

  if flaw_in(plan) is some(flaw) { return :refused(:flawed(flaw)) }
  in_the_way = drawing.strokes.filter(stroke => is_in_the_way(stroke, drawing.room.plan, plan))
  if not in_the_way.is_empty() { return :refused(:disturbs(in_the_way)) }
  prove every stroke in drawing.strokes { stroke.is_made_in(plan) } by {
    only_bare_floor_counts(was, plan, stroke.trail.cells)
  }

  match drawing_with(plan, drawing.strokes) {
    :drawn(next) => :allowed(next)
    :too_costly(spent) => :refused(:strokes_cost(spent))
    :sealed_to(imp) => :refused(:seals_out(imp))
  }
}
