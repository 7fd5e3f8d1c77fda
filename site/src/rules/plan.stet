// A room's furniture, bed, mouseholes and chalk. A Layout is a Plan that keeps furnishing's rules.
import json { Json }
import ./grid { Area, Cell, columns, rows }
import ./imp { Imp }

pub const wall = 4
pub const floor = Area(wall, wall, columns - 2 * wall, rows - 2 * wall)

pub table Kind | is_round: Bool {
  wardrobe     | false
  bookcase     | false
  chest        | false
  crate        | false
  desk         | false
  hearth       | false
  barrel       | true
  cauldron     | true
  stool        | true
  pillar       | true
  fern         | true
}

// A round piece is the disc that fits the width of its area.
pub data Piece { kind: Kind, area: Area }

pub fn Piece.has(self, cell: Cell) -> Bool {
  if not @area.has(cell) { return false }
  if not @kind.is_round { return true }

  // These are in half cells, since the middle may fall between two.
  radius = Int(@area.width)
  across = 2 * (cell.x - @area.left) + 1 - radius
  down = 2 * (cell.y - @area.top) + 1 - radius
  across * across + down * down <= radius * radius
}

// Chalk is measured by the length of line that it can draw.
pub data Plan { bed: Area, furniture: List<Piece>, imps: List<Imp>, chalk: u16 }

pub Plan is Json

// Imps can't cross the walls or the furniture, but they can climb on the bed.
pub fn Plan.is_solid(self, cell: Cell) -> Bool {
  not floor.has(cell) or @furniture.any(piece => piece.has(cell))
}

// Chalk only takes on bare floor.
pub fn Plan.is_bare(self, cell: Cell) -> Bool { not @is_solid(cell) and not @bed.has(cell) }
