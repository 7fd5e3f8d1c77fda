import ./grid { Cell }
import ./plan { Plan }
import ./imp { Imp }
import ./samples { closet, lummox, needle, routes_of }

test "an imp keeps its pace on a diagonal, and stops at the bed" {
  route = Route { imp: needle, cells: [Cell(0, 0), Cell(1, 0), Cell(2, 1)], length: 24 }
  taken = [0, 10, 34, 990].map(tenths => steps_taken(route, tenths * ticks_a_minute / 10))
  expect taken.map(steps => F64(steps.whole) + steps.part) == [0.0, 0.5, 1.5, 2.0]
}

expect ticks_to_play(routes_of(900, 1205)) == 120 * ticks_a_minute + ticks_a_minute / 2
expect ticks_to_play(routes_of(2000, 5000)) == 360 * ticks_a_minute

test "an imp wins by the least part of a minute, but not on the stroke of dawn" {
  expect winning_route(routes_of(1800, 3599))?.imp == lummox
  expect winning_route(routes_of(1800, 3600)) is none
}

test "in a dead heat, the imp that's listed first is named" {
  routes = routes_of(600, 1200)
  expect winning_route(routes)?.imp == needle and winning_route(routes.reversed())?.imp == lummox
}

test "a long frame doesn't carry the night past the first arrival" {
  var night = Playback(Drawing(closet))
  night.advance(80 * ticks_a_minute - 1)
  expect night.minute() == 79 and not night.is_over()
  night.advance(6 * ticks_a_minute)
  expect night.minute() == 80 and night.exact_minute() == 80.0 and night.is_over()
  expect night.drawing.routes.map(route => night.steps_on(route).whole) == [40, 80]
}

test "a night with no imps runs until dawn, and one with an imp in the bed is over at once" {
  var quiet = Playback(Drawing(Plan { ..closet, imps: [] }))
  quiet.skip_to_end()
  expect quiet.minute() == 360
  lodger = Imp { breed: :grub, hole: Cell(105, 60) }
  expect Playback(Drawing(Plan { ..closet, imps: [lodger] })).is_over()
}
