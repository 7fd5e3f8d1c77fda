import ./imp { Breed }
import ./samples { closet, lummox, needle }
import ./trail { trail_through }

fn upright(x: Int, top: Int, bottom: Int) -> Trail {
  trail_through([Cell(x, top), Cell(x, bottom)])
}

fn lengths(drawing: Drawing) -> List<Int> { drawing.routes.map(route => route.length) }

test "a wall across the room is refused, and costs nothing" {
  var drawing = Drawing(closet)
  expect drawing.draw(upright(80, 4, 115)) fails Refusal.seals_out(lummox)
  expect drawing.strokes.is_empty() and drawing.chalk_left == 1500
  expect lengths(drawing) == [900, 800]
}

test "a wall that joins the furniture has to leave a gap for the fattest imp" {
  var drawing = Drawing(closet)
  expect drawing.draw(upright(60, 20, 107)) fails Refusal.seals_out(lummox)
  drawing.draw(upright(60, 20, 106))
  expect drawing.routes[1].cells.has(Cell(60, 111))
}

test "the stroke that would close the last gap is the one that's refused" {
  var drawing = Drawing(closet)
  drawing.draw(upright(80, 4, 60))
  expect drawing.draw(upright(80, 61, 115)) fails Refusal.seals_out(lummox)
  expect drawing.strokes.size == 1
}

test "a wall with the gap that its refusal asked for is drawn, whichever imps there are" {
  breeds = [each(0..3), each(0..3), each(0..3)].map(index => Breed.all[index])
  imps = List.filled_by(3, i => Imp { breed: breeds[i], hole: Cell(10, 40 + 20 * i) })
  var drawing = Drawing(Plan { ..closet, imps })
  :refused(:seals_out(named)) =
    drawing.trial(upright(80, 4, 115)) else panic("nobody is sealed out")
  expect drawing.draw(upright(80, 4, 115 - named.breed.width())) succeeds
}

test "a dot at the mouth of a mousehole is refused" {
  var drawing = Drawing(closet)
  expect drawing.draw(Trail.at(needle.hole)) fails Refusal.blocks_hole(needle)
}

test "a stroke that walls one imp in and lies under its twin blocks a mousehole" {
  var drawing = Drawing(Plan { ..closet, imps: [needle, Imp { ..needle, hole: Cell(81, 60) }] })
  expect drawing.draw(upright(80, 4, 115)) fails Refusal.blocks_hole(needle)
  expect drawing.draw(upright(79, 4, 115)) fails Refusal.seals_out(needle)
}

test "a mousehole isn't blamed if the chalk runs out before it" {
  trail = trail_through([Cell(80, 4), Cell(80, 115), lummox.hole])
  expect Drawing(closet).trial(trail) is :refused(:seals_out(_))
  expect Drawing(Plan { ..closet, chalk: 3000 }).trial(trail) is :refused(:blocks_hole(_))
}

test "a stroke has to mark the floor" {
  var drawing = Drawing(closet)
  expect drawing.draw(Trail()) fails Refusal.leaves_no_mark
  expect drawing.draw(upright(105, 52, 60)) fails Refusal.leaves_no_mark
}

test "the last of the chalk can be used, and no more" {
  var drawing = Drawing(Plan { ..closet, chalk: 130 })
  expect drawing.draw(upright(80, 50, 61)) fails Refusal.too_little_chalk
  drawing.draw(upright(80, 50, 60))
  expect drawing.chalk_left == 0
}

test "erasing one of two strokes that overlap returns its chalk, and leaves the other whole" {
  var drawing = Drawing(closet), alone = Drawing(closet)
  drawing.draw(upright(80, 40, 70))
  drawing.draw(upright(80, 55, 75))
  expect drawing.chalk_left == 1500 - 330 - 230
  drawing.erase(0)
  alone.draw(upright(80, 55, 75))
  expect drawing.chalk_left == 1500 - 230 and drawing.routes == alone.routes
  drawing.erase(0)
  expect drawing.chalk_left == 1500 and lengths(drawing) == [900, 800]
}

test "the rag finds the nearest stroke that's within its reach" {
  var drawing = Drawing(closet)
  drawing.draw(upright(80, 40, 50))
  drawing.draw(upright(84, 40, 50))
  near = [76, 77, 81, 82, 83].map(x => drawing.stroke_near(Cell(x, 45), 3))
  expect near == [none, some(0), some(0), some(1), some(1)]
}

test "a trial stops where the chalk runs out, and then no more can be drawn" {
  :allowed(drawing) =
    Drawing(Plan { ..closet, chalk: 135 }).trial(upright(80, 50, 90)) else panic("refused")
  expect drawing.strokes[0].marks == upright(80, 50, 60).cells and drawing.chalk_left == 5
  expect drawing.trial(upright(30, 50, 90)) is :refused(:too_little_chalk)
}

test "a trial blames the chalk only if that ran out before the floor was marked" {
  drawing = Drawing(Plan { ..closet, chalk: 35 })
  expect drawing.trial(upright(105, 52, 69)) is :refused(:leaves_no_mark)
  expect drawing.trial(upright(105, 52, 70)) is :refused(:too_little_chalk)
}

test "a wall that would seal the room is allowed if the chalk runs out in time to leave a gap" {
  across = upright(80, 4, 115)
  expect Drawing(Plan { ..closet, chalk: 1059 }).trial(across) is :allowed(_)
  expect Drawing(Plan { ..closet, chalk: 1060 }).trial(across) is :refused(:seals_out(_))
}
