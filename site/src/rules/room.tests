// The claims share their idea of a step and of an imp's body with the code. So these tests compare
// it with a slow search that has its own.
import random
import ./grid { Area }
import ./imp { Breed }
import ./samples { closet }
import ./trail { trail_through }

// Whether the imp can stand on each cell, by x and then y.
fn plain_footing(imp: Imp, solids: [Cell]) -> List<List<Bool>> {
  var is_open = List.filled(160, List.filled(120, true))
  for solid in solids {
    for x in max(solid.x - 5, 0)..min(solid.x + 6, 160) {
      for y in max(solid.y - 5, 0)..min(solid.y + 6, 120) {
        distance = F64(x - solid.x).hypot(F64(y - solid.y))
        if distance < F64(imp.breed.width()) / 2.0 { is_open[x][y] = false }
      }
    }
  }

  is_open
}

// Dijkstra's search, from the hole.
fn plain_length(imp: Imp, solids: [Cell], bed: Area) -> Int? {
  var is_open = plain_footing(imp, solids), heap = Heap<(Int, Int, Int)>()
  heap.push((0, imp.hole.x, imp.hole.y), (a, b) => a.0 < b.0)
  while heap.pop((a, b) => a.0 < b.0) is some((length, x, y)) {
    if not is_open[x][y] { continue }
    if bed.has(Cell(x, y)) { return length }
    is_open[x][y] = false
    for across in -1..=1 {
      for down in -1..=1 {
        if not is_open[x + across][y + down] { continue }
        step = if across * down == 0 { 10 } else { 14 }
        heap.push((length + step, x + across, y + down), (a, b) => a.0 < b.0)
      }
    }
  }

  none
}

const gap_sizes = [2, 3, 4, 5, 8, 9, 9, 10, 12, 16, 20, 24]

// Three slanting walls across the room, each with a crack or a door in it.
fn random_walls(seed: Int) -> List<Cell> {
  var rng = random.new(seed), marks = List<Cell>()
  for left in [28, 58, 80] {
    ends = [Cell(left + rng.below(16), 0), Cell(left + rng.below(16), 119)]
    var wall = trail_through(ends).cells
    gap = 35 + rng.below(60)
    wall.remove_range(gap, gap + gap_sizes[rng.below(gap_sizes.size)])
    marks.append(wall)
  }

  marks
}

test "routes are as long as a plain search finds, and the same imps are sealed out" {
  set_time_limit(120s)
  imp = Imp { breed: each(Breed.needle, Breed.grub, Breed.lummox), hole: Cell(10, 60) }
  room = Room(Plan { ..closet, imps: [imp] })
  furniture = all_cells().filter(cell => closet.is_solid(cell))
  var times_sealed = 0
  for seed in 0..20 {
    marks = random_walls(seed)
    expected = plain_length(imp, furniture + marks, closet.bed)
    match room.passage(marks) {
      :open(routes) => expect expected == routes[0].length
      :sealed_to(_) => expect expected is none
    }

    if expected is none { times_sealed += 1 }
  }

  expect 0 < times_sealed < 20
}
