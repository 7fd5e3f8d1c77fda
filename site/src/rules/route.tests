import ./imp { Breed }

const bed = Area(100, 50, 10, 20)

fn route_past(solids: [Cell], breed: Breed, hole: Cell) -> Route? {
  shortest_route(Imp { breed, hole }, Footing(breed).blocked_by(solids), bed)
}

// A wall right across the room, with a crack three cells wide in line with the bed.
fn cracked_wall() -> List<Cell> { Area(60, 0, 1, 59).cells() + Area(60, 62, 1, 58).cells() }

test "across an empty floor, an imp heads for the nearest part of the bed" {
  expect route_past([], :grub, Cell(20, 60))?.length == 80 * 10
  expect route_past([], :grub, Cell(70, 40))?.length == 20 * 10 + 10 * 14
}

test "an imp that starts on the bed has nowhere to go" {
  expect route_past([], :grub, Cell(100, 50))?.cells == [Cell(100, 50)]
}

test "a thin imp slips through a crack that stops the fatter ones" {
  expect route_past(cracked_wall(), :needle, Cell(20, 60))?.length == 800
  expect route_past(cracked_wall(), :grub, Cell(20, 60)) is none
  expect route_past(cracked_wall(), :lummox, Cell(20, 60)) is none
}

test "a fat imp goes round by the door, and keeps to the middle of it" {
  wall = cracked_wall().filter(cell => not 100 <= cell.y < 109)
  route = route_past(wall, :lummox, Cell(20, 60)) else panic("the door is wide enough")
  expect route.cells.filter(cell => cell.x == 60) == [Cell(60, 104)]
}

test "nothing squeezes between the corners of a slanting line" {
  expect route_past(List.filled_by(120, i => Cell(i, i)), :needle, Cell(20, 60)) is none
}
