import ./grid { Cell }

pub type Reach = Int where 1 <= it <= 4
pub type Pace = Int where 1 <= it <= 99

// An imp's reach is how many cells its body spreads from the one that it stands on. Its pace is in
// tenths of a cell a minute. The fat ones are the quick ones, or only the thinnest would matter.
pub table Breed | title: Str | reach: Reach | pace: Pace {
  needle        | "Needle"   | 1            | 5
  grub          | "Grub"     | 2            | 7
  lummox        | "Lummox"   | 4            | 10
}

pub data Imp { breed: Breed, hole: Cell }

// How many cells wide a gap has to be to let it through.
pub fn Breed.width(self) -> Int { 2 * @reach + 1 }

// Whether the round body of an imp that stands on `center` lies over `cell`.
pub fn Breed.covers(self, center: Cell, cell: Cell) -> Bool {
  claim result == (4 * center.squared_distance_to(cell) < @width() * @width())

  (across, down) = ((cell.x - center.x).abs(), (cell.y - center.y).abs())

  // At these sizes, a disc of cells is a square with its corners cut off.
  across <= @reach and down <= @reach and 2 * (across + down) <= 3 * @reach + 1
}
