// What a room has to be like if a player has furnished it, whatever is drawn there.
import ./grid { Area, Cell, columns, rows }
import ./imp { Imp }
import ./plan { Piece, Plan, floor }

pub const min_side = 8
pub const max_side = 60
pub const max_pieces = 30
pub const max_imps = 4
pub const min_inches = 20
pub const max_inches = 600

const bed_width = 20
const bed_height = 28

// Imps stand on the outline of the rectangle that has these corners.
pub const first_hole = Cell(8, 8)
pub const last_hole = Cell(151, 111)

// These are in the order that they're looked for.
pub type Flaw = wrong_size | piece_count | imp_count | chalk_amount | off_the_floor | overlap

pub type Layout = Plan where flaw_in(it) is none

// Whatever takes up room on the floor.
pub type Thing = piece(Piece) | bed(Area) | imp(Imp)

pub fn Thing.has(self, cell: Cell) -> Bool {
  match self {
    :piece(piece) => piece.has(cell)
    :bed(area) => area.has(cell)
    :imp(imp) => imp.breed.covers(imp.hole, cell)
  }
}

pub fn flaw_in(plan: Plan) -> Flaw? {
  if plan.bed.width != bed_width or plan.bed.height != bed_height { return :wrong_size }
  if not plan.furniture.all(is_well_sized) { return :wrong_size }
  if plan.furniture.size > max_pieces { return :piece_count }
  if not 1 <= plan.imps.size <= max_imps { return :imp_count }
  if plan.chalk % 10 != 0 or not min_inches <= plan.chalk / 10 <= max_inches {
    return :chalk_amount
  }

  is_all_on_the_floor = is_on_the_floor(plan.bed)
    and plan.furniture.all(piece => is_on_the_floor(piece.area))
    and plan.imps.all(imp => is_on_the_outline(imp.hole))
  if not is_all_on_the_floor { return :off_the_floor }
  if has_overlap(plan) { :overlap } else { none }
}

fn is_well_sized(piece: Piece) -> Bool {
  Area { width, height, .. } = piece.area
  min_side <= width <= max_side
    and min_side <= height <= max_side
    and (width == height or not piece.kind.is_round)
}

// A round piece touches all four sides of its area, so this serves for those too.
fn is_on_the_floor(area: Area) -> Bool {
  floor.left <= area.left
    and floor.top <= area.top
    and area.left + area.width <= floor.left + floor.width
    and area.top + area.height <= floor.top + floor.height
}

pub fn is_on_the_outline(cell: Cell) -> Bool {
  first_hole.x <= cell.x <= last_hole.x
    and first_hole.y <= cell.y <= last_hole.y
    and (cell.x == first_hole.x
      or cell.x == last_hole.x
      or cell.y == first_hole.y
      or cell.y == last_hole.y)
}

fn thing_count(plan: Plan) -> Int { plan.furniture.size + plan.imps.size + 1 }

// The pieces come first, then the imps, and then the bed.
fn thing_in(plan: Plan, index: Int) -> Thing {
  if plan.furniture.get(index) is some(piece) { return :piece(piece) }
  if plan.imps.get(index - plan.furniture.size) is some(imp) { :imp(imp) } else { :bed(plan.bed) }
}

fn has_overlap(plan: Plan) -> Bool {
  claim result == any later in 0..thing_count(plan) {
    any earlier in 0..later { share_a_cell(thing_in(plan, earlier), thing_in(plan, later)) }
  }

  for later in 0..thing_count(plan) {
    for earlier in 0..later {
      if thing_in(plan, earlier).meets(thing_in(plan, later)) { return true }
    }
  }

  false
}

spec fn share_a_cell(one: Thing, other: Thing) -> Bool {
  any cell: Cell { one.has(cell) and other.has(cell) }
}

fn Thing.meets(self, other: Thing) -> Bool {
  claim result == share_a_cell(self, other)

  (mine, theirs) = (@bounds(), other.bounds())
  for y in max(max(mine.top, theirs.top), 0)..min(min(mine.bottom, theirs.bottom), rows) {
    for x in max(max(mine.left, theirs.left), 0)..min(min(mine.right, theirs.right), columns) {
      invariant every cell: Cell {
        not (cell.is_before(x, y) and @has(cell) and other.has(cell))
      }

      if @has(Cell(x, y)) and other.has(Cell(x, y)) { return true }
    }
  }

  false
}

// A box round a thing, which may stick out of the grid. It stops short of `right` and `bottom`.
data Bounds { left: Int, top: Int, right: Int, bottom: Int }

fn Thing.bounds(self) -> Bounds {
  match self {
    :piece(Piece { area, .. }) | :bed(area) => Bounds {
      left: area.left,
      top: area.top,
      right: area.left + area.width,
      bottom: area.top + area.height,
    }
    :imp(Imp { breed, hole }) => Bounds {
      left: hole.x - breed.reach,
      top: hole.y - breed.reach,
      right: hole.x + breed.reach + 1,
      bottom: hole.y + breed.reach + 1,
    }
  }
}

// The order in which things were put down makes no difference.
pub fn is_same_layout(one: Plan, other: Plan) -> Bool {
  one.bed == other.bed
    and one.chalk == other.chalk
    and has_all_of(one, other)
    and has_all_of(other, one)
}

fn has_all_of(one: Plan, other: Plan) -> Bool {
  other.furniture.all(piece => one.furniture.has(piece))
    and other.imps.all(imp => one.imps.has(imp))
}

// The limits that README.md gives. They're spelled out, so that a slip in a constant is caught.
pub proof fn layouts_keep_the_limits(layout: Layout) {
  claim layout.furniture.size <= 30 and 1 <= layout.imps.size <= 4 and 200 <= layout.chalk <= 6000
  claim every piece in layout.furniture {
    8 <= piece.area.width <= 60 and 8 <= piece.area.height <= 60
  }
}

// What would look broken: something that stands in a wall, or on something else.
pub proof fn each_thing_has_floor_of_its_own(layout: Layout, index: Int, cell: Cell) {
  require 0 <= index < thing_count(layout) and thing_in(layout, index).has(cell)
  claim floor.has(cell)
  claim every earlier in 0..index { not thing_in(layout, earlier).has(cell) }
}
