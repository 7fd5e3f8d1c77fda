import ./samples { closet }
import ./trail { trail_through }

// The wardrobe is from (50, 4) to (69, 29), and the bed from (100, 50) to (109, 69).
fn hint_through(corners: [Cell]) -> Hint { Hint(closet, trail_through(corners)) }

test "a hint has the furniture, bed and wall between its marks, and none beyond them" {
  expect hint_through([Cell(0, 10), Cell(159, 10)]).crossed
    == List.filled_by(20, i => Cell(50 + i, 10))
  expect hint_through([Cell(99, 60), Cell(110, 60)]).crossed.size == 10
  expect hint_through([Cell(4, 40), Cell(3, 41), Cell(3, 42), Cell(4, 43)]).crossed
    == [Cell(3, 41), Cell(3, 42)]
  expect hint_through([Cell(60, 20), Cell(105, 60)]).crossed.is_empty()
  expect hint_through([Cell(55, 10), Cell(65, 10)]) == Hint { marks: [], crossed: [] }
}

test "scribbling on the bed gives no more to paint than crossing it once" {
  scribble = List.filled_by(200, i => Cell(100 + 9 * (i % 2), 60))
  expect hint_through([Cell(99, 60)] + scribble + [Cell(110, 60)]).crossed.size == 10
}
