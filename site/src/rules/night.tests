import ./grid { Cell }
import ./samples { lummox, needle }

fn routes_of(needle_length: Int, lummox_length: Int) -> List<Route> {
  [
    Route { imp: needle, cells: [], length: needle_length },
    Route { imp: lummox, cells: [], length: lummox_length },
  ]
}

test "the first imp to arrive sets the score, even if its route is the longer one" {
  expect score(routes_of(900, 1200)) == 120
  expect score(routes_of(504, 1200)) == 100
}

test "an imp that arrives on the stroke of dawn is too late" {
  expect score(routes_of(1800, 3600)) == 360
  expect score(routes_of(1800, 3599)) == 359
}

test "a drawing can't use up more night than there is" {
  expect score(routes_of(2000, 5000)) == 360 and first_arrival(routes_of(2000, 5000)) == 400
}

test "an imp keeps its pace on a diagonal, and stops at the bed" {
  route = Route { imp: needle, cells: [Cell(0, 0), Cell(1, 0), Cell(2, 1)], length: 24 }
  expect [0.0, 1.0, 3.4, 99.0].map(minute => steps_taken(route, minute)) == [0.0, 0.5, 1.5, 2.0]
}

expect minutes_to_play(routes_of(900, 1205)) == 120.5
expect minutes_to_play(routes_of(2000, 5000)) == 360.0

expect [0, 59, 60, 360].map(clock_time) == ["12:00 am", "12:59 am", "1:00 am", "6:00 am"]
expect [725, 785, 1445].map(clock_time) == ["12:05 pm", "1:05 pm", "12:05 am"]
