import ../level { plan_of }
import ./grid { Cell }
import ./samples { piece }
import ./trail { trail_through }

// Upright strokes in the Scullery. The last would seal the imps out.
table Wall | x: Int | top: Int | bottom: Int {
  short    | 100    | 50       | 52
  long     | 104    | 50       | 54
  sealing  | 110    | 2        | 118
}

type Move = draw(Wall) | erase_oldest | sweep | undo | redo
type Moves = List<Move> where it.size <= 12

fn trail_of(wall: Wall) -> Trail {
  trail_through([Cell(wall.x, wall.top), Cell(wall.x, wall.bottom)])
}

fn enter_scullery() -> Visit { Visit(Floor(:scullery, Drawing(plan_of(:scullery)))) }

test "any run of changes, undos and redos agrees with a plain list of versions" (moves: Moves) {
  set_time_limit(120s)
  var visit = enter_scullery()
  visit.draw(trail_of(:short))
  visit.draw(trail_of(:long))
  var versions: List<List<Wall>> = [[], [:short], [:short, :long]], at = 2
  for move in moves {
    var next = versions[at]
    match move {
      :draw(wall) => {
        visit.draw(trail_of(wall))
        expect (visit.refusal is none) == (wall != :sealing)
        if wall != :sealing { next.push(wall) }
      }
      :erase_oldest => if not next.is_empty() {
        visit.erase(0)
        next.remove(0)
      }
      :sweep => {
        visit.sweep()
        next.clear()
      }
      :undo => expect visit.undo() == (at > 0)
      :redo => expect visit.redo() == (at < versions.size - 1)
    }

    if next != versions[at] { (versions, at) = (versions[..at + 1] + [next], at + 1) }
    if move == :undo { at = max(at - 1, 0) }
    if move == :redo { at = min(at + 1, versions.size - 1) }
    expect visit.floor.level == :scullery
    expect visit.floor.drawing.strokes.map(stroke => stroke.trail) == versions[at].map(trail_of)
  }
}

test "the latest 200 changes can be undone" {
  var visit = enter_scullery()
  clean = visit.floor.drawing
  for _ in 0..201 { visit.change_to(clean) }
  for _ in 0..200 { expect visit.undo() }
  expect not visit.undo()
}

test "a furnishing is one step among the strokes, unless it's refused or changes nothing" {
  var visit = Visit(Floor(:spare, Drawing(plan_of(:spare))))
  visit.furnish(:set_chalk(100))
  visit.draw(trail_of(:short))
  for inches in [50, 50, 5] { visit.furnish(:set_chalk(inches)) }
  expect visit.refusal == :furnishing(:flawed(:chalk_amount))
  visit.sweep()
  var chalk: List<Int> = [visit.floor.drawing.chalk_left]
  while visit.undo() { chalk.push(visit.floor.drawing.chalk_left) }
  expect chalk == [500, 450, 950, 1000, 3200]
}

test "no other room can be furnished" {
  var visit = enter_scullery()
  visit.furnish(:put_down(piece(:crate, 100, 50, 8, 8)))
  expect visit.floor.drawing.room.plan == plan_of(:scullery) and not visit.history.can_undo()
}
