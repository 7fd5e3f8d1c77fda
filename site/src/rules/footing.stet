// Where an imp of a given width can stand.
import ./grid { Cell, cell_count, columns, rows }
import ./imp { Breed }

// An imp fits wherever its body lies over nothing solid.
pub spec fn fits(breed: Breed, solids: [Cell], center: Cell) -> Bool {
  every solid in solids { not breed.covers(center, solid) }
}

// The answer to `fits` for every cell, worked out ahead so that a search can look it up.
pub type Footing {
  pub readonly breed: Breed,
  pub readonly solids: ProofOnly<List<Cell>>,
  is_open: List<Bool>,
}
  claim @is_open.size == cell_count
  claim every cell: Cell { @is_open[cell.index()] == fits(@breed, @solids, cell) }

// A floor with nothing on it.
pub fn Footing.new(breed: Breed) -> Footing {
  claim result.breed == breed and result.solids.is_empty()

  Footing { breed, solids: proof_only([]), is_open: List.filled(cell_count, true) }
}

pub fn Footing.has(self, cell: Cell) -> Bool {
  claim result == fits(@breed, @solids, cell)

  @is_open[cell.index()]
}

// The footing that's left once these cells are solid too.
pub fn Footing.blocked_by(self, solids: [Cell]) -> Footing {
  claim result.breed == @breed and result.solids == @solids + solids

  var is_open = @is_open
  for solid in solids { close_around(edit is_open, @breed, solid) }

  Footing { breed: @breed, solids: proof_only(@solids + solids), is_open }
}

fn close_around(edit is_open: List<Bool>, breed: Breed, solid: Cell) {
  proved require is_open.size == cell_count
  claim is_open.size == cell_count
  claim every cell: Cell {
    is_open[cell.index()] == ((old is_open)[cell.index()] and not breed.covers(cell, solid))
  }

  for y in max(solid.y - breed.reach, 0)..min(solid.y + breed.reach + 1, rows) {
    for x in max(solid.x - breed.reach, 0)..min(solid.x + breed.reach + 1, columns) {
      if breed.covers(Cell(x, y), solid) { is_open[Cell(x, y).index()] = false }
    }
  }
}
