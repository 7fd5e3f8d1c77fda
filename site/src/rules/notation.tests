import ./samples { closet, draw_whole }
import ./trail { trail_through }

expect write_trail(trail_through([Cell(40, 60), Cell(42, 60), Cell(43, 61)])) == "40,60,669"

test "a trail reads back as it was written" (first: Cell, corners: List<Cell>) {
  trail = trail_through([first] + corners)
  expect read_trail(write_trail(trail)) == trail
}

test "a word that's garbled, or that leaves the grid, isn't a trail" {
  expect read_trail(each("", "1,2", "a,2,6", "1,2,60", "160,0,", "0,0,4", "1,2,6,6")) is none
}

test "saved text can't get round the rules" {
  sealing = "80,4,{"8".repeat(111)}"
  too_long = "10,100,{"64".repeat(100)}"
  drawing = read_drawing(closet, "{sealing} nonsense {too_long} 30,80,66")
  expect write_drawing(drawing) == "30,80,66" and drawing.chalk_left == 1450
}

test "a saved stroke can take the last of the chalk, but one that costs more isn't cut short" {
  (too_long, just_right) = ("80,50,{"8".repeat(11)}", "90,50,{"8".repeat(10)}")
  drawing = read_drawing(Plan { ..closet, chalk: 130 }, "{too_long} {just_right}")
  expect write_drawing(drawing) == just_right and drawing.chalk_left == 0
}

test "a drawing reads back after its first stroke is rubbed out and the rest of its chalk is spent" {
  var drawing = Drawing(Plan { ..closet, chalk: 300 })
  draw_whole(edit drawing, trail_through([Cell(80, 50), Cell(80, 70)]))
  draw_whole(edit drawing, Trail.at(Cell(40, 60)))
  drawing.erase(0)
  draw_whole(edit drawing, trail_through([Cell(90, 72), Cell(90, 48)]))
  expect write_drawing(drawing) == "40,60, 90,72,{"2".repeat(24)}"

  again = read_drawing(drawing.room.plan, write_drawing(drawing))
  expect again.strokes == drawing.strokes and again.routes == drawing.routes
  expect again.chalk_left == 0
}
