import ../level { plan_of }
import ./grid { Cell }
import ./samples { piece }
import ./trail { trail_through }

// Upright strokes in the Scullery. The last would seal the imps out.
table Wall | x: Int | top: Int | bottom: Int {
  short    | 100    | 50       | 52
  long     | 104    | 50       | 54
  sealing  | 110    | 2        | 118
}

type Move = draw(Wall) | erase_oldest | sweep | undo | redo
type Moves = List<Move> where it.size <= 12

fn trail_of(wall: Wall) -> Trail {
  trail_through([Cell(wall.x, wall.top), Cell(wall.x, wall.bottom)])
}

fn enter_scullery() -> Visit { Visit(Floor(:scullery, Drawing(plan_of(:scullery)))) }

test "any run of changes, undos and redos agrees with a plain list of versions" (moves: Moves) {
  set_time_limit(120s)
  var visit = enter_scullery()
  visit.draw(trail_of(:short))
  visit.draw(trail_of(:long))
  var versions: List<List<Wall>> = [[], [:short], [:short, :long]], at = 2
  for move in moves {
    var next = versions[at]
    match move {
      :draw(wall) => {
        visit.draw(trail_of(wall))
        expect (visit.refusal is none) == (wall != :sealing)
        if wall != :sealing { next.push(wall) }
      }
      :erase_oldest => if not next.is_empty() {
        visit.erase(0)
        next.remove(0)
      }
      :sweep => {
        visit.sweep()
        next.clear()
      }
      :undo => expect visit.undo() == (at > 0)
      :redo => expect visit.redo() == (at < versions.size - 1)
    }

    if next != versions[at] { (versions, at) = (versions[..at + 1] + [next], at + 1) }
    if move == :undo { at = max(at - 1, 0) }
    if move == :redo { at = min(at + 1, versions.size - 1) }
    expect visit.floor.level == :scullery
    expect visit.floor.drawing.strokes.map(stroke => stroke.trail) == versions[at].map(trail_of)
  }
}

test "a stroke that's refused costs nothing, and leaves the routes as they were" {
  var visit = enter_scullery()
  before = copy visit.floor.drawing
  visit.draw(trail_of(:sealing))
  after = visit.floor.drawing
  expect visit.refusal is not none and after.strokes.is_empty()
  expect after.chalk_left == before.chalk_left and after.routes == before.routes
}

test "the latest 200 changes can be undone" {
  var visit = enter_scullery()
  clean = visit.floor.drawing
  for _ in 0..201 { visit.change_to(clean) }
  for _ in 0..200 { expect visit.undo() }
  expect not visit.undo()
}

test "a furnishing is one step among the strokes, unless it's refused or changes nothing" {
  var visit = Visit(Floor(:spare, Drawing(plan_of(:spare))))
  visit.furnish(:set_chalk(100))
  visit.draw(trail_of(:short))
  for inches in [50, 50, 5] { visit.furnish(:set_chalk(inches)) }
  expect visit.refusal == :furnishing(:flawed(:chalk_amount))
  visit.sweep()
  var chalk: List<Int> = [visit.floor.drawing.chalk_left]
  while visit.undo() { chalk.push(visit.floor.drawing.chalk_left) }
  expect chalk == [500, 450, 950, 1000, 3200]
}

test "no other room can be furnished" {
  var visit = enter_scullery()
  visit.furnish(:put_down(piece(:crate, 100, 50, 8, 8)))
  expect visit.floor.drawing.room.plan == plan_of(:scullery) and not visit.history.can_undo()
}

fn ends_in(visit: Visit) -> List<(Int, Int, Int)> {
  visit.floor.drawing.strokes.map(stroke => {
    (stroke.marks[0].x, stroke.marks[0].y, stroke.marks[stroke.marks.size - 1].y)
  })
}

fn with_three_walls() -> Visit {
  var visit = Visit(Floor(:spare, Drawing(plan_of(:spare))))
  for x in [30, 34, 38] { visit.draw(trail_through([Cell(x, 40), Cell(x, 80)])) }
  visit
}

test "a rub is one step, and its leftovers take the stroke's place in the order" {
  var visit = with_three_walls()
  before = visit.floor.entry()
  visit.rub(Cell(32, 60))
  expect ends_in(visit) == [(30, 40, 80), (34, 40, 56), (34, 64, 80), (38, 40, 80)]

  // They're older than the third wall, which wins a tie with them.
  visit.rub(Cell(36, 80))
  expect ends_in(visit) == [(30, 40, 80), (34, 40, 56), (34, 64, 80), (38, 40, 76)]
  visit.rub(Cell(43, 60))
  for _ in 0..2 { expect visit.undo() }
  expect visit.floor.entry() == before
}

test "a split can take the last of the chalk, and no more" {
  var visit = with_three_walls()
  visit.furnish(:set_chalk(130))
  visit.rub(Cell(26, 50))
  expect visit.floor.drawing.chalk_left == 0 and visit.floor.drawing.strokes.size == 4
  before = visit.floor.entry()
  visit.rub(Cell(26, 70))
  expect visit.refusal == :rub and visit.floor.entry() == before
  expect visit.undo() and visit.floor.drawing.strokes.size == 3
}

test "ragging out what the thumb has left gives back the room's chalk, and no more" {
  var visit = with_three_walls()
  for y in [50, 65, 80] { visit.rub(Cell(30, y)) }
  for _ in 0..5 { visit.erase(0) }
  expect visit.floor.drawing.strokes.is_empty() and visit.floor.drawing.chalk_left == 3200
}
