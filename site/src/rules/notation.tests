import ./samples { closet }
import ./trail { trail_through }

expect write_trail([Cell(40, 60), Cell(41, 60), Cell(42, 60), Cell(43, 61)]) == "40,60,669"

test "a trail reads back as it was written" (first: Cell, corners: List<Cell>) {
  trail = trail_through([first] + corners)
  expect read_trail(write_trail(trail.cells)) == trail
}

test "a word that's garbled, or that leaves the grid, isn't a trail" {
  expect read_trail(each("", "1,2", "a,2,6", "1,2,60", "160,0,", "0,0,4", "1,2,6,6")) is none
}

test "saved text can't get round the rules" {
  sealing = "80,4,{"8".repeat(111)}"
  too_long = "10,100,{"64".repeat(100)}"
  drawing = read_drawing(closet, "{sealing} nonsense {too_long} 30,80,66")
  expect write_drawing(drawing) == "30,80,66" and drawing.chalk_left == 1450
}
