import ./samples { piece, room_with }

const barrel = piece(:barrel, 52, 28, 20, 20)
const needle = Imp { breed: :needle, hole: Cell(8, 30) }
const lummox = Imp { breed: :lummox, hole: Cell(8, 36) }
const room = Plan { ..room_with([barrel]), imps: [needle, lummox] }

fn click(job: Job, x: Int, y: Int) -> Change? { job.change_in(room, Cell(x, y), Cell(x, y)) }

test "a drag moves what's under its start, and not a round piece whose box is" {
  expect Job.move.change_in(room, Cell(60, 40), Cell(50, 45))
    == :move_piece(barrel, Shift { across: -10, down: 5 })
  expect Job.move.change_in(room, Cell(71, 47), Cell(72, 47))
    == :move_bed(Shift { across: 1, down: 0 })
  expect click(:move, 52, 28) is none
}

test "the bed can't be removed, nor a mousehole moved" {
  expect click(:remove, 80, 60) is none and click(:move, 8, 30) is none
}

test "a mousehole is removed by a press on its imp, beside it, or on its arch" {
  for (x, y) in [(8, 31), (12, 28), (1, 29)] { expect click(:remove, x, y) == :remove_hole(needle) }

  // This is on Lummox, though it's nearer to Needle's middle.
  expect click(:remove, 8, 32) == :remove_hole(lummox)
  expect click(:remove, 14, 30) is none
}
