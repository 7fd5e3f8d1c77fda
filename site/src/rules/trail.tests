test "a slow or shaky hand pays no more than a quick one" {
  stairs = [Cell(30, 80), Cell(31, 80), Cell(31, 81), Cell(32, 81), Cell(32, 82)]
  expect trail_through(stairs).cells == [Cell(30, 80), Cell(31, 81), Cell(32, 82)]
  shaky = [Cell(30, 80), Cell(31, 80), Cell(30, 80), Cell(31, 80), Cell(32, 80)]
  expect trail_through(shaky).cells == [Cell(30, 80), Cell(31, 80), Cell(32, 80)]
}

test "a trail has no holes, and keeps both its ends" (corners: List<Cell>) {
  trail = trail_through(corners).cells
  expect trail.first() == corners.first() and trail.last() == corners.last()
  for i in 1..trail.size { expect trail[i].is_next_to(trail[i - 1]) }
}
