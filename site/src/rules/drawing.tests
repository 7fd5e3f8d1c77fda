import ./imp { Breed }
import ./samples { closet, draw_whole, lummox, needle }
import ./trail { trail_through }

fn upright(x: Int, top: Int, bottom: Int) -> Trail {
  trail_through([Cell(x, top), Cell(x, bottom)])
}

fn refusal_of(drawing: Drawing, trail: Trail) -> StrokeRefusal? {
  if drawing.try_stroke(trail) is :refused(why) { why } else { none }
}

fn lengths(drawing: Drawing) -> List<Int> { drawing.routes.map(route => route.length) }

test "a wall across the room is refused" {
  expect refusal_of(Drawing(closet), upright(80, 4, 115)) == :seals_out(lummox)
}

test "a wall that joins the furniture has to leave a gap for the fattest imp" {
  var drawing = Drawing(closet)
  expect refusal_of(drawing, upright(60, 20, 107)) == :seals_out(lummox)
  draw_whole(edit drawing, upright(60, 20, 106))
  expect drawing.routes[1].cells.has(Cell(60, 111))
}

test "the stroke that would close the last gap is the one that's refused" {
  var drawing = Drawing(closet)
  draw_whole(edit drawing, upright(80, 4, 60))
  expect refusal_of(drawing, upright(80, 61, 115)) == :seals_out(lummox)
}

test "a wall with the gap that its refusal asked for is drawn, whichever imps there are" {
  breeds = [each(0..3), each(0..3), each(0..3)].map(index => Breed.all[index])
  imps = List.filled_by(3, i => Imp { breed: breeds[i], hole: Cell(10, 40 + 20 * i) })
  var drawing = Drawing(Plan { ..closet, imps })
  :refused(:seals_out(named)) =
    drawing.try_stroke(upright(80, 4, 115)) else panic("nobody is sealed out")
  draw_whole(edit drawing, upright(80, 4, 115 - named.breed.width()))
  expect drawing.strokes.size == 1
}

test "a dot at the mouth of a mousehole is refused" {
  drawing = Drawing(closet)
  expect refusal_of(drawing, Trail.at(needle.hole)) == :blocks_hole(needle)
}

test "a stroke that walls one imp in and lies under its twin blocks a mousehole" {
  drawing = Drawing(Plan { ..closet, imps: [needle, Imp { ..needle, hole: Cell(81, 60) }] })
  expect refusal_of(drawing, upright(80, 4, 115)) == :blocks_hole(needle)
  expect refusal_of(drawing, upright(79, 4, 115)) == :seals_out(needle)
}

test "a mousehole isn't blamed if the chalk runs out before it" {
  trail = trail_through([Cell(80, 4), Cell(80, 115), lummox.hole])
  expect Drawing(closet).try_stroke(trail) is :refused(:seals_out(_))
  expect Drawing(Plan { ..closet, chalk: 3000 }).try_stroke(trail) is :refused(:blocks_hole(_))
}

test "a stroke has to mark the floor" {
  drawing = Drawing(closet)
  expect refusal_of(drawing, Trail()) == :leaves_no_mark
  expect refusal_of(drawing, upright(105, 52, 60)) == :leaves_no_mark
}

test "the last of the chalk can be used, and no more" {
  var drawing = Drawing(Plan { ..closet, chalk: 130 })
  :allowed(cut_short) = drawing.try_stroke(upright(80, 50, 61)) else panic("refused")
  draw_whole(edit drawing, upright(80, 50, 60))
  expect drawing.chalk_left == 0 and cut_short.strokes == drawing.strokes
}

test "erasing one of two strokes that overlap returns its chalk, and leaves the other whole" {
  var drawing = Drawing(closet), alone = Drawing(closet)
  draw_whole(edit drawing, upright(80, 40, 70))
  draw_whole(edit drawing, upright(80, 55, 75))
  expect drawing.chalk_left == 1500 - 330 - 230
  drawing.erase(0)
  draw_whole(edit alone, upright(80, 55, 75))
  expect drawing.chalk_left == 1500 - 230 and drawing.routes == alone.routes
  drawing.erase(0)
  expect drawing.chalk_left == 1500 and lengths(drawing) == [900, 800]
}

test "the rag finds the nearest stroke that's within its reach" {
  var drawing = Drawing(closet)
  draw_whole(edit drawing, upright(80, 40, 50))
  draw_whole(edit drawing, upright(84, 40, 50))
  near = [76, 77, 81, 82, 83].map(x => drawing.stroke_near(Cell(x, 45), 3))
  expect near == [none, some(0), some(0), some(1), some(1)]
}

test "a stroke stops where the chalk runs out, and then no more can be drawn" {
  :allowed(drawing) =
    Drawing(Plan { ..closet, chalk: 135 }).try_stroke(upright(80, 50, 90)) else panic("refused")
  expect drawing.strokes[0].marks == upright(80, 50, 60).cells and drawing.chalk_left == 5
  expect drawing.try_stroke(upright(30, 50, 90)) is :refused(:too_little_chalk)
}

test "a refusal blames the chalk only if that ran out before the floor was marked" {
  drawing = Drawing(Plan { ..closet, chalk: 35 })
  expect drawing.try_stroke(upright(105, 52, 69)) is :refused(:leaves_no_mark)
  expect drawing.try_stroke(upright(105, 52, 70)) is :refused(:too_little_chalk)
}

test "a wall that would seal the room is allowed if the chalk runs out in time to leave a gap" {
  across = upright(80, 4, 115)
  expect Drawing(Plan { ..closet, chalk: 1059 }).try_stroke(across) is :allowed(_)
  expect Drawing(Plan { ..closet, chalk: 1060 }).try_stroke(across) is :refused(:seals_out(_))
}
