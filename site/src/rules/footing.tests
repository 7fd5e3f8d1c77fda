test "a crack lets an imp through only if it's at least as wide as the imp" {
  breed = each(Breed.needle, Breed.grub, Breed.lummox)
  crack = each(0..12)
  wall = List.filled_by(columns, x => Cell(x, 50)).filter(cell => not 70 <= cell.x < 70 + crack)
  footing = Footing(breed).blocked_by(wall)
  places = List.filled_by(columns, x => Cell(x, 50)).count(cell => footing.has(cell))
  expect places == max(crack - breed.width() + 1, 0)
}

test "a solid cell at one edge of the grid doesn't wrap round to the other" {
  footing = Footing(:lummox).blocked_by([Cell(0, 0), Cell(159, 60)])
  expect not footing.has(Cell(4, 0)) and not footing.has(Cell(155, 60))
  expect footing.has(Cell(159, 0)) and footing.has(Cell(0, 61))
}
