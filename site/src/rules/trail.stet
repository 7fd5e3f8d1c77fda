// The cells that a hand passes over while it's down.
import ./grid { Cell, line_after }
import ./way { length_of }

// A hand that goes back by fewer cells than this is only shaking.
const least_turn_back = 3

// A trail never jumps. One that did would be charged a single step for the jump, and couldn't be
// saved.
pub type Trail { pub readonly cells: List<Cell> }
  claim every i in 1..@cells.size { @cells[i].is_within_a_step_of(@cells[i - 1]) }

pub fn Trail.new() -> Trail { Trail { cells: [] } }

pub fn Trail.at(cell: Cell) -> Trail { Trail { cells: [cell] } }

// The trail's first `size` cells.
pub fn Trail.cut_to(self, size: Int) -> Trail { Trail { cells: @cells[..size] } }

// The trail's cells at the positions `from..to`.
pub fn Trail.between(self, from: Int, to: Int) -> Trail { Trail { cells: @cells[from..to] } }

pub fn Trail.step_to(edit self, cell: Cell) {
  proved require if @cells.last() is some(last) { cell.is_within_a_step_of(last) }

  @cells.push(cell)
}

// The trail comes less than three cells from this place.
spec fn Trail.passes_by(self, place: Cell) -> Bool {
  any cell in @cells { cell.squared_distance_to(place) < 3 * 3 }
}

// Carries a trail on to `to`, in a straight line. A slow hand crosses the grid in stair steps, and
// a shaky one goes back and forth, so both are smoothed out before they can cost any chalk.
pub fn Trail.extend(edit self, to: Cell) {
  claim @cells.first() == ((old @cells).first() else to)
  claim if old @is_only_a_shake(to) { identical(self, old self) } else { @cells.last() == to }

  // Smoothing may move the tip, but never takes back what's behind it.
  claim @cells.size >= old @cells.size
  claim every i in 0..old @cells.size - 1 { @cells[i] == (old @cells)[i] }

  from = @cells.last() else return @cells.push(to)
  if @is_only_a_shake(to) { return }
  for cell in line_after(from, to) {
    if @cells is [.., before, _] and cell.is_next_to(before) { _ = @cells.pop() }
    @cells.push(cell)
  }
}

fn Trail.is_only_a_shake(self, to: Cell) -> Bool {
  [.., before, tip] = @cells else return false
  to.squared_distance_to(before) < to.squared_distance_to(tip) < least_turn_back * least_turn_back
}

// The trail's cell at this position is less than three inches from the tip, along the line.
spec fn Trail.is_near_the_tip(self, at: Int) -> Bool { length_of(@cells[at..]) < 30 }

// What's drawn if the hand is lifted at this place.
pub fn Trail.lifted_at(self, hand: Cell) -> Trail {
  require not @cells.is_empty()
  claim result.cells.first() == @cells.first() and result.cells.last() == hand
  claim if @cells.last() == hand { result == self }

  // A hand that has come a little way back along its line only shortens it. Any other only adds.
  claim if any at, cell in @cells { cell == hand and @is_near_the_tip(at) } {
    result.cells.is_prefix_of(@cells)
  } else {
    @cells.is_prefix_of(result.cells)
  }

  // Coming back never takes three inches or more off a stroke.
  claim result.cells.size >= @cells.size or @is_near_the_tip(result.cells.size - 1)

  for size in reverse max(@cells.size - least_turn_back, 0) + 1..=@cells.size {
    if @cells[size - 1] == hand { return @cut_to(size) }
  }

  Trail { cells: @cells + line_after(@cells[@cells.size - 1], hand) }
}

// The ruler and the master's hints use this. A freehand line calls `extend` itself, for each move.
pub fn trail_through(corners: [Cell]) -> Trail {
  // No corner is lost, whichever ones come after it.
  claim every corner in corners { result.passes_by(corner) }

  var trail = Trail()
  for done, corner in corners {
    // Each corner so far is the tip, or is near a cell that can no longer move.
    invariant every passed in corners[..done] {
      trail.cells.last() == passed
        or any i in 0..trail.cells.size - 1 { trail.cells[i].squared_distance_to(passed) < 3 * 3 }
    }

    trail.extend(corner)
  }

  trail
}
