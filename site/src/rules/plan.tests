import ./grid { all_cells }
import ./samples { closet }

test "a round piece leaves out the corners of its area" {
  barrel = Piece { kind: :barrel, area: Area(10, 10, 5, 5) }
  expect all_cells().count(cell => barrel.has(cell)) == 21
  expect barrel.has(Cell(10, 12)) and not barrel.has(Cell(10, 10))
}

test "the bed is neither solid nor bare" {
  expect not closet.is_solid(Cell(100, 50)) and not closet.is_bare(Cell(100, 50))
}

test "the walls are solid, up to the edge of the floor" {
  expect closet.is_solid(Cell(3, 60)) and closet.is_bare(Cell(4, 60))
  expect closet.is_solid(Cell(80, 116)) and closet.is_bare(Cell(80, 115))
}
