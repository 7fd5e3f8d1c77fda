// The cells that a hand passes over while it's down.
import ./grid { Cell, line_after }

// A trail never jumps. One that did would be charged a single step for the jump, and couldn't be
// saved.
pub type Trail { pub readonly cells: List<Cell> }
  claim every i in 1..@cells.size { @cells[i].is_within_a_step_of(@cells[i - 1]) }

pub fn Trail.new() -> Trail { Trail { cells: [] } }

pub fn Trail.at(cell: Cell) -> Trail { Trail { cells: [cell] } }

// The trail's first `size` cells.
pub fn Trail.cut_to(self, size: Int) -> Trail { Trail { cells: @cells[..size] } }

pub fn Trail.step_to(edit self, cell: Cell) {
  proved require if @cells.last() is some(last) { cell.is_within_a_step_of(last) }

  @cells.push(cell)
}

// Carries a trail on to `to`, in a straight line. A slow hand crosses the grid in stair steps, and
// a shaky one goes back and forth, so both are smoothed out before they can cost any chalk.
pub fn Trail.extend(edit self, to: Cell) {
  claim @cells.first() == ((old @cells).first() else to) and @cells.last() == to

  from = @cells.last() else return @cells.push(to)
  for cell in line_after(from, to) {
    if @cells is [.., before, _] and cell.is_within_a_step_of(before) { _ = @cells.pop() }
    if @cells.last() != cell { @cells.push(cell) }
  }
}

pub fn trail_through(corners: [Cell]) -> Trail {
  var trail = Trail()
  for corner in corners { trail.extend(corner) }
  trail
}
