test "a slow or shaky hand pays no more than a quick one" {
  stairs = [Cell(30, 80), Cell(31, 80), Cell(31, 81), Cell(32, 81), Cell(32, 82)]
  expect trail_through(stairs).cells == [Cell(30, 80), Cell(31, 81), Cell(32, 82)]
  shaky = [Cell(30, 80), Cell(31, 80), Cell(30, 80), Cell(31, 80), Cell(32, 80)]
  expect trail_through(shaky).cells == [Cell(30, 80), Cell(31, 80), Cell(32, 80)]
}

fn columns_through(columns: [Int]) -> List<Int> {
  trail_through(columns.map(x => Cell(x, 80))).cells.map(cell => Int(cell.x))
}

test "going back two cells is a shake, and going back three is a line" {
  expect columns_through([30, 34, 32]) == [30, 31, 32, 33, 34]
  expect columns_through([30, 34, 32, 35]) == [30, 31, 32, 33, 34, 35]
  expect columns_through([30, 34, 31]) == [30, 31, 32, 33, 34, 33, 32, 31]
  expect columns_through([30, 34, 33, 32, 31, 30]) == [30, 31, 32, 33, 34, 33, 32, 31, 30]
}

test "a trail has no holes, and keeps both its ends" (corners: List<Cell>) {
  trail = trail_through(corners).cells
  expect trail.first() == corners.first()
  if corners.last() is some(end) {
    earlier = trail_through(corners[..corners.size - 1])
    expect if earlier.is_only_a_shake(end) { trail == earlier.cells } else { trail.last() == end }
  }

  for i in 1..trail.size { expect trail[i].is_next_to(trail[i - 1]) }
}

// In so small a patch, most hands end by coming back.
type Offset = Int where 0 <= it <= 5

test "a stroke has no holes, and ends where the hand is lifted" (moves: List<(Offset, Offset)>) {
  corners = [Cell(2, 2)] + moves.map(((x, y)) => Cell(x, y))
  held = trail_through(corners)
  drawn = held.lifted_at(corners[corners.size - 1]).cells
  expect drawn.first() == corners.first() and drawn.last() == corners.last()
  for i in 1..drawn.size { expect drawn[i].is_next_to(drawn[i - 1]) }
  for i in 0..held.cells.size - 2 { expect drawn[i] == held.cells[i] }
}

test "a hand that's lifted a step or two back along its line leaves no overshoot" {
  (across, down, back) = (each(-1..=1), each(-1..=1), each(0..=2))
  hand = Cell(50 + across * (9 - back), 50 + down * (9 - back))
  held = trail_through([Cell(50, 50), Cell(50 + across * 9, 50 + down * 9), hand])
  expect held.lifted_at(hand) == trail_through([Cell(50, 50), hand])
}

test "a hand that's lifted beside its line is joined to the tip" {
  held = trail_through([Cell(30, 80), Cell(34, 80), Cell(32, 82)])
  expect held.lifted_at(Cell(32, 82)).cells[4..] == [Cell(34, 80), Cell(33, 81), Cell(32, 82)]
}

test "a hook that's three inches long isn't taken off, however near its ends are" {
  hook: List<Cell> = [Cell(30, 80), Cell(31, 80), Cell(32, 81), Cell(32, 82)]
  held = trail_through(hook + [hook[0]])
  expect held.cells == hook and held.lifted_at(hook[0]).cells == hook + [Cell(31, 81), hook[0]]
}
