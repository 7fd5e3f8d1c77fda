import ./samples { closet }
import ./trail { trail_through }

fn stroke_through(corners: [Cell]) -> Stroke { Stroke(closet, trail_through(corners)) }

test "a stroke costs a crumb and its length" {
  expect stroke_through([Cell(30, 80)]).cost == 30
  expect stroke_through([Cell(30, 80), Cell(40, 80)]).cost == 130
  expect stroke_through([Cell(30, 80), Cell(40, 90)]).cost == 170
}

test "passing over furniture or the bed leaves no mark and costs nothing" {
  over_wardrobe = stroke_through([Cell(48, 10), Cell(71, 10)])
  expect over_wardrobe.marks == [Cell(48, 10), Cell(49, 10), Cell(70, 10), Cell(71, 10)]
  expect over_wardrobe.cost == 60
  expect stroke_through([Cell(99, 60), Cell(110, 60)]).cost == 40
}

test "the chalk runs out at the last cell that it can pay for" (from: Cell, to: Cell, chalk: u8) {
  trail = trail_through([from, to])
  part = affordable_part(closet, trail, chalk)
  size = part.cells.size
  expect part.cells == trail.cells[..size] and Stroke(closet, part).cost <= chalk
  if size < trail.cells.size { expect Stroke(closet, trail.cut_to(size + 1)).cost > chalk }
}
