import ./samples { closet, draw_whole }
import ./trail { trail_through }

fn stroke_through(corners: [(Int, Int)]) -> Stroke {
  Stroke(closet, trail_through(corners.map(((x, y)) => Cell(x, y))))
}

fn after_rubbing(corners: [(Int, Int)], x: Int, y: Int) -> List<Stroke> {
  leftovers_of(closet, stroke_through(corners), Cell(x, y))
}

fn across(from: Int, to: Int, y: Int) -> Stroke { stroke_through([(from, y), (to, y)]) }

test "the thumb shortens a stroke, splits it, or takes all of it" {
  expect after_rubbing([(30, 80), (60, 80)], 60, 80) == [across(30, 55, 80)]
  expect after_rubbing([(30, 80), (60, 80)], 30, 80) == [across(35, 60, 80)]
  expect after_rubbing([(30, 80), (60, 80)], 45, 80) == [across(30, 40, 80), across(50, 60, 80)]
  expect after_rubbing([(30, 80), (38, 80)], 34, 80).is_empty()
}

test "a mark that's 4 inches away goes, and the next one stays" {
  expect after_rubbing([(30, 80), (60, 80)], 45, 84) == [across(30, 44, 80), across(46, 60, 80)]
}

test "a stroke that passes the thumb twice is cut both times" {
  expect after_rubbing([(30, 80), (60, 80), (30, 80)], 45, 80)
    == [across(30, 40, 80), stroke_through([(50, 80), (60, 80), (50, 80)]), across(40, 30, 80)]
}

// The wardrobe covers 50 to 69 across.
test "a cut goes across furniture to the chalk that stays, and an end that isn't cut is kept" {
  expect after_rubbing([(46, 10), (90, 10)], 47, 10) == [across(70, 90, 10)]
  expect after_rubbing([(30, 10), (73, 10)], 72, 10) == [across(30, 49, 10)]
  expect after_rubbing([(60, 10), (90, 10)], 90, 10) == [across(60, 85, 10)]
  expect after_rubbing([(30, 10), (60, 10)], 30, 10) == [across(35, 60, 10)]
  expect after_rubbing([(60, 10), (90, 10)], 70, 10) == [across(75, 90, 10)]
}

test "a stroke isn't cut where it only passes under the thumb on furniture" {
  corners: List<(Int, Int)> = [(75, 10), (50, 10), (50, 32), (46, 32), (46, 10)]
  expect after_rubbing(corners, 47, 10) == [stroke_through(corners[..4] + [(46, 14)])]
}

test "a rub gives back the line that's gone, less a crumb for each stroke that it adds" {
  var drawing = Drawing(closet)
  for stroke in [across(30, 60, 80), across(46, 90, 10), across(30, 38, 100)] {
    draw_whole(edit drawing, stroke.trail)
  }

  hands = [Cell(60, 80), Cell(45, 80), Cell(45, 84), Cell(47, 10), Cell(34, 100), Cell(45, 85)]
  expect hands.map(hand => rub_at(drawing, hand)?.refund) == [some(50), 70, -10, 40, 110, none]
}

// A place near the wardrobe's corner, so that strokes often cross it, and themselves.
data Spot { across: Int where 0 <= it < 16, down: Int where 0 <= it < 16 }

fn Spot.place(self) -> (Int, Int) { (62 + @across, 22 + @down) }

// Splits the trail at each mark in reach, and then trims the cut ends back to their chalk.
fn plain_leftovers(trail: [Cell], x: Int, y: Int) -> List<List<Cell>> {
  var parts: List<List<Cell>> = [[]]
  for cell in trail {
    is_rubbed = closet.is_bare(cell) and F64(cell.x - x).hypot(F64(cell.y - y)) <= 4.0
    if is_rubbed { parts.push([]) } else { parts[parts.size - 1].push(cell) }
  }

  var kept = List<List<Cell>>()
  for i, part in parts {
    first = part.find_where(cell => closet.is_bare(cell)) else continue
    last = part.find_last_where(cell => closet.is_bare(cell)) else continue
    from = if i == 0 { 0 } else { first }
    to = if i == parts.size - 1 { part.size } else { last + 1 }
    kept.push(part[from..to])
  }

  kept
}

test "the leftovers agree with a plain model" (spots: List<Spot>, hand: Spot) {
  stroke = stroke_through(spots.map(spot => spot.place()) + [(72, 32)] + [(68, 28)])
  (x, y) = hand.place()
  expect leftovers_of(closet, stroke, Cell(x, y)).map(leftover => leftover.trail.cells)
    == plain_leftovers(stroke.trail.cells, x, y)
}
