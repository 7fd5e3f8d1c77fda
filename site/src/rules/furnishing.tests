import ../plans { bare_room }
import ./imp { Breed }
import ./night { first_arrival, minutes_on, score }
import ./samples { draw_whole, maze, maze_room, piece }
import ./trail { Trail, trail_through }

fn put(kind: Kind, one: (Int, Int), other: (Int, Int)) -> Change {
  :put_down(piece_between(kind, Cell(one.0, one.1), Cell(other.0, other.1)))
}

fn hole(breed: Breed, x: Int, y: Int) -> Change {
  :add_hole(Imp { breed, hole: hole_nearest(Cell(x, y)) })
}

fn after(drawing: Drawing, change: Change) -> Drawing {
  :allowed(next) = try_furnishing(drawing, change) else panic("the change was refused")
  next
}

fn refusal_of(drawing: Drawing, change: Change) -> FurnishingRefusal? {
  if try_furnishing(drawing, change) is :refused(why) { why } else { none }
}

expect piece_between(:bookcase, Cell(47, 110), Cell(40, 64)) == piece(:bookcase, 40, 64, 8, 47)
expect piece_between(:barrel, Cell(150, 28), Cell(52, 47)) == piece(:barrel, 52, 28, 20, 20)

expect [Cell(5, 30), Cell(140, 60), Cell(0, 119), Cell(20, 20)].map(hole_nearest)
  == [Cell(8, 30), Cell(151, 60), Cell(8, 111), Cell(20, 8)]

test "a wall of bookcases has to leave a gap for each imp that's behind it" {
  var room = after(Drawing(bare_room), put(:bookcase, (40, 4), (47, 63)))
  expect score(room.routes) == 92
  expect refusal_of(room, put(:bookcase, (40, 64), (47, 111))) == :seals_out(bare_room.imps[0])
  room = after(room, put(:bookcase, (47, 110), (40, 64)))
  expect refusal_of(room, hole(:lummox, 5, 30))
    == :seals_out(Imp { breed: :lummox, hole: Cell(8, 30) })
  room = after(after(room, hole(:needle, 5, 30)), hole(:lummox, 140, 60))
  expect room.routes.map(minutes_on) == [176, 302, 62]
}

test "the strokes that are in the way are named, and no others" {
  (room, desk) = (maze(), maze_room.furniture[2])
  expect refusal_of(room, put(:crate, (50, 40), (60, 50))) == :disturbs([room.strokes[0]])
  expect refusal_of(room, :move_bed(Shift { across: 40, down: 0 })) == :disturbs([room.strokes[1]])
  expect refusal_of(room, :remove_piece(desk)) == :disturbs(room.strokes)
  expect refusal_of(room, :move_piece(desk, Shift { across: 0, down: 1 }))
    == :disturbs(room.strokes)
  expect first_arrival(after(room, :move_piece(desk, Shift { across: 2, down: 0 })).routes) == 426
}

test "the bed can't uncover floor that a stroke passed over, nor an imp be stood on chalk" {
  var room = Drawing(bare_room)
  draw_whole(edit room, trail_through([Cell(60, 60), Cell(70, 60)]))
  draw_whole(edit room, Trail.at(Cell(10, 30)))
  expect refusal_of(room, :move_bed(Shift { across: 1, down: 0 })) == :disturbs([room.strokes[0]])
  expect refusal_of(room, hole(:grub, 8, 30)) == :disturbs([room.strokes[1]])
  expect refusal_of(room, hole(:needle, 8, 30)) is none
}

test "the chalk can be cut to just what the strokes cost" {
  var room = Drawing(bare_room)
  draw_whole(edit room, trail_through([Cell(40, 40), Cell(40, 80)]))
  expect after(room, :set_chalk(43)).chalk_left == 0
  expect refusal_of(room, :set_chalk(42)) == :strokes_cost(430)
  for inches in [none, some(-1), some(19), some(601), some(Int.max_value())] {
    expect refusal_of(room, :set_chalk(inches)) == :flawed(:chalk_amount)
  }
}

test "a change that's wrong in several ways gets the first reason" {
  room = maze()

  // Each of these lies on the wardrobe and on chalk.
  expect refusal_of(room, put(:crate, (52, 0), (58, 30))) == :flawed(:wrong_size)
  expect refusal_of(room, put(:crate, (52, 0), (59, 30))) == :flawed(:off_the_floor)
  expect refusal_of(room, put(:crate, (52, 4), (59, 30))) == :flawed(:overlap)
  expect refusal_of(room, put(:crate, (120, 50), (155, 60))) is some(:disturbs(_))
  expect refusal_of(room, :move_bed(Shift { across: -80, down: 0 })) == :flawed(:off_the_floor)
}

type Nudge = i16 where -6 <= it <= 6

test "a nudged piece is allowed just when the strokes could be drawn again unchanged" (
  across: Nudge,
  down: Nudge,
  is_desk: Bool,
) {
  set_time_limit(120s)
  room = maze()
  change =
    Change.move_piece(maze_room.furniture[if is_desk { 2 } else { 1 }], Shift { across, down })
  var again = Drawing(change.made_in(maze_room))
  for stroke in room.strokes { draw_whole(edit again, stroke.trail) }
  match try_furnishing(room, change) {
    :allowed(next) =>
      expect (next.strokes, next.routes, next.chalk_left) == (again.strokes, again.routes, 1402)
    :refused(_) => expect again.strokes != room.strokes
  }
}
