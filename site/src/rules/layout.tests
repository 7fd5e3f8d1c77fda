import ../plans { bare_room }
import ./grid { all_cells }
import ./imp { Breed }
import ./samples { piece, room_with }

test "a side is 8 to 60 inches" {
  (side, flaw) =
    each((7, some(Flaw.wrong_size)), (8, none), (60, none), (61, some(Flaw.wrong_size)))
  expect flaw_in(room_with([piece(:crate, 20, 4, u8(side), 10)])) == flaw
  expect flaw_in(room_with([piece(:crate, 20, 4, 10, u8(side))])) == flaw
}

test "a room has up to 30 pieces, 1 to 4 imps, and 20 to 600 whole inches of chalk" {
  crates = List.filled_by(31, i => piece(:crate, 4 + 8 * (i % 16), 4 + 8 * (i / 16), 8, 8))
  expect flaw_in(room_with(crates[..30])) is none and flaw_in(room_with(crates)) == :piece_count
  for count in 0..=5 {
    imps = List.filled_by(count, i => Imp { breed: :grub, hole: Cell(8, 20 + 5 * i) })
    expect (flaw_in(Plan { ..bare_room, imps }) is none) == (1 <= count <= 4)
  }

  for chalk in [190, 200, 205, 6000, 6010] {
    expect (flaw_in(Plan { ..bare_room, chalk: u16(chalk) }) is none) == (chalk is 200 | 6000)
  }
}

test "a piece may touch any wall, but not stand in it" {
  for (left, top) in [(4, 4), (146, 106)] {
    expect flaw_in(room_with([piece(:fern, left, top, 10, 10)])) is none
  }

  for (left, top) in [(3, 4), (4, 3), (147, 106), (146, 107), (159, 119)] {
    expect flaw_in(room_with([piece(:fern, left, top, 10, 10)])) == :off_the_floor
  }
}

test "what no furnishing could have made isn't a layout" {
  expect flaw_in(room_with([piece(:barrel, 20, 20, 10, 12)])) == :wrong_size
  expect flaw_in(Plan { ..bare_room, bed: Area(70, 46, 10, 28) }) == :wrong_size
  lodger = Imp { breed: :needle, hole: Cell(each(7, 9), 60) }
  expect flaw_in(Plan { ..bare_room, imps: [lodger] }) == :off_the_floor
}

test "pieces, the bed and imps can't share a cell, though their boxes may" {
  crate = piece(:crate, 11, 55, 10, 11)
  expect flaw_in(room_with([crate, piece(:barrel, 52, 28, 20, 20)])) is none
  crowded = each(
    room_with([crate, crate]),
    room_with([piece(:crate, 60, 50, 11, 11)]),
    room_with([piece(:crate, 10, 55, 11, 11)]),
    Plan { ..bare_room, bed: Area(10, 46, 20, 28) },
    Plan { ..bare_room, imps: bare_room.imps + [Imp { breed: :needle, hole: Cell(8, 63) }] },
  )

  expect flaw_in(crowded) == :overlap
}

test "a round piece of any size touches all four sides of its area" {
  for side in min_side..=max_side {
    barrel = piece(:barrel, 0, 0, u8(side), u8(side))
    for (x, y) in [(0, side / 2), (side / 2, 0), (side - 1, side / 2), (side / 2, side - 1)] {
      expect barrel.has(Cell(x, y))
    }
  }
}

test "a layout is the same in any order, but not if anything in it differs" {
  (crate, desk) = (piece(:crate, 20, 20, 8, 8), piece(:desk, 40, 20, 8, 8))
  layout = room_with([crate, desk])
  expect is_same_layout(layout, room_with([desk, crate]))
  other = each(
    room_with([crate]),
    room_with([crate, Piece { ..desk, kind: :chest }]),
    Plan { ..layout, chalk: 3000 },
    Plan { ..layout, bed: Area(71, 46, 20, 28) },
    Plan { ..layout, imps: [Imp { breed: :needle, hole: Cell(8, 60) }] },
  )

  expect not is_same_layout(layout, other) and not is_same_layout(other, layout)
}
