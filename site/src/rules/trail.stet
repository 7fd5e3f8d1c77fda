// The cells that a hand passes over while it's down.
import ./grid { Cell, line_after }

// A trail never jumps. One that did would be charged a single step for the jump, and couldn't be
// saved.
pub type Trail { pub readonly cells: List<Cell> }
  claim every i in 1..@cells.size { @cells[i].is_within_a_step_of(@cells[i - 1]) }

pub fn Trail.new() -> Trail { Trail { cells: [] } }

pub fn Trail.at(cell: Cell) -> Trail { Trail { cells: [cell] } }

// The trail's first `size` cells.
pub fn Trail.cut_to(self, size: Int) -> Trail { Trail { cells: @cells[..size] } }

pub fn Trail.step_to(edit self, cell: Cell) {
  proved require if @cells.last() is some(last) { cell.is_within_a_step_of(last) }

  @cells.push(cell)
}

// The trail comes less than three cells from this place.
spec fn Trail.passes_by(self, place: Cell) -> Bool {
  any cell in @cells { cell.squared_distance_to(place) < 3 * 3 }
}

// Carries a trail on to `to`, in a straight line. A slow hand crosses the grid in stair steps, and
// a shaky one goes back and forth, so both are smoothed out before they can cost any chalk.
pub fn Trail.extend(edit self, to: Cell) {
  claim @cells.first() == ((old @cells).first() else to) and @cells.last() == to

  // Smoothing may move the tip, but never takes back what's behind it.
  claim @cells.size >= old @cells.size
  claim every i in 0..old @cells.size - 1 { @cells[i] == (old @cells)[i] }

  from = @cells.last() else return @cells.push(to)
  for cell in line_after(from, to) {
    if @cells is [.., before, _] and cell.is_within_a_step_of(before) { _ = @cells.pop() }
    if @cells.last() != cell { @cells.push(cell) }
  }
}

pub fn trail_through(corners: [Cell]) -> Trail {
  // Wherever the hand goes later, no place that it has been is lost.
  claim every corner in corners { result.passes_by(corner) }

  var trail = Trail()
  for corner in corners { trail.extend(corner) }
  trail
}
