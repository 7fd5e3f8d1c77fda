expect line_after(Cell(3, 3), Cell(3, 3)).is_empty()
expect line_after(Cell(0, 0), Cell(3, 1)) == [Cell(1, 0), Cell(2, 1), Cell(3, 1)]

test "a line has no holes, and ends where it should" (from: Cell, to: Cell) {
  var previous = from
  for cell in line_after(from, to) {
    expect cell.is_next_to(previous)
    previous = cell
  }

  expect previous == to
}

test "an area has its top left corner, and as many cells as its size says" {
  area = Area(10, 20, 3, 2)
  expect area.has(Cell(10, 20)) and area.has(Cell(12, 21))
  expect all_cells().count(cell => area.has(cell)) == 6
}

expect [Cell(20, 8), Cell(151, 16), Cell(120, 111), Cell(8, 104)].map(Cell.nearest_edge) == Edge.all
