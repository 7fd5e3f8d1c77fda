import ./samples { closet }

fn stroke_through(corners: [Cell]) -> Stroke { Stroke(closet, trail_through(corners)) }

test "a stroke costs a crumb and its length" {
  expect stroke_through([Cell(30, 80)]).cost == 30
  expect stroke_through([Cell(30, 80), Cell(40, 80)]).cost == 130
  expect stroke_through([Cell(30, 80), Cell(40, 90)]).cost == 170
}

test "passing over furniture or the bed leaves no mark and costs nothing" {
  over_wardrobe = stroke_through([Cell(48, 10), Cell(71, 10)])
  expect over_wardrobe.marks == [Cell(48, 10), Cell(49, 10), Cell(70, 10), Cell(71, 10)]
  expect over_wardrobe.cost == 60
  expect stroke_through([Cell(99, 60), Cell(110, 60)]).cost == 40
}

test "a slow or shaky hand pays no more than a quick one" {
  stairs = [Cell(30, 80), Cell(31, 80), Cell(31, 81), Cell(32, 81), Cell(32, 82)]
  expect trail_through(stairs) == [Cell(30, 80), Cell(31, 81), Cell(32, 82)]
  shaky = [Cell(30, 80), Cell(31, 80), Cell(30, 80), Cell(31, 80), Cell(32, 80)]
  expect trail_through(shaky) == [Cell(30, 80), Cell(31, 80), Cell(32, 80)]
}

test "a trail has no holes, and keeps both its ends" (corners: List<Cell>) {
  trail = trail_through(corners)
  expect trail.first() == corners.first() and trail.last() == corners.last()
  for i in 1..trail.size { expect trail[i].is_next_to(trail[i - 1]) }
}

test "the chalk runs out at the last cell that it can pay for" (from: Cell, to: Cell, chalk: u8) {
  trail = trail_through([from, to])
  part = affordable_part(closet, trail, chalk)
  expect part == trail[..part.size] and Stroke(closet, part).cost <= chalk
  if part.size < trail.size { expect Stroke(closet, trail[..part.size + 1]).cost > chalk }
}
