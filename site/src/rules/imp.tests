import ./grid { all_cells }

expect Breed.all.map(breed => breed.width()) == [3, 5, 9]

test "an imp's body is a disc as wide as the imp" {
  breed = each(Breed.needle, Breed.grub, Breed.lummox)
  for cell in all_cells() {
    distance = F64(cell.x - 50).hypot(F64(cell.y - 60))
    expect breed.covers(Cell(50, 60), cell) == (distance < F64(breed.width()) / 2.0)
  }
}
