// The night, and the score. Times are in minutes after midnight.
import ./grid { step_length }
import ./route { Route }

pub const dawn = 360

// How many whole minutes the imp takes to reach the bed.
pub fn minutes_on(route: Route) -> Int { route.length.floor_div(route.imp.breed.pace) }

pub fn exact_minutes_on(route: Route) -> F64 { F64(route.length) / F64(route.imp.breed.pace) }

// How long the quickest imp takes, which may be longer than the night.
pub fn first_arrival(routes: [Route]) -> Int {
  claim routes.is_empty() or any route in routes { result == minutes_on(route) }
  claim every route in routes { result <= minutes_on(route) }

  routes.map(minutes_on).min() else dawn
}

// The minutes of night that a drawing uses up.
pub fn score(routes: [Route]) -> Int {
  claim result <= dawn
  claim result == dawn or any route in routes { result == minutes_on(route) }

  // Nobody is given a minute that they'd have spent with an imp on the bed.
  claim every route in routes { result * route.imp.breed.pace <= route.length }

  min(first_arrival(routes), dawn)
}

// The night is over at dawn, or at the very moment when an imp gets to the bed.
pub fn minutes_to_play(routes: [Route]) -> F64 {
  var minutes = F64(dawn)
  for route in routes { minutes = min(minutes, exact_minutes_on(route)) }

  minutes
}

// How many steps along its route an imp is, counting the part of one that it's in the middle of.
pub fn steps_taken(route: Route, minute: F64) -> F64 {
  var left = minute * F64(route.imp.breed.pace)
  for at in 1..route.cells.size {
    step = F64(step_length(route.cells[at - 1], route.cells[at]))
    if left < step { return F64(at - 1) + left / step }
    left -= step
  }

  F64(route.cells.size - 1)
}

// The time as a clock would give it, such as "12:05 am".
pub fn clock_time(minutes: Int) -> Text {
  hours = minutes / 60 % 24
  "{(hours + 11) % 12 + 1}:{(minutes % 60).zero_pad(2)} {if hours < 12 { "am" } else { "pm" }}"
}
