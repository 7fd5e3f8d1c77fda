// The night, and the score. Times are in minutes after midnight.
import ./route { Route }

pub const dawn = 360

// How many whole minutes the imp takes to reach the bed.
pub fn minutes_on(route: Route) -> Int { route.length.floor_div(route.imp.breed.pace) }

// How long the quickest imp takes, which may be longer than the night.
pub fn first_arrival(routes: [Route]) -> Int {
  claim routes.is_empty() or any route in routes { result == minutes_on(route) }
  claim every route in routes { result <= minutes_on(route) }

  routes.map(minutes_on).min() else dawn
}

// The minutes of night that a drawing uses up.
pub fn score(routes: [Route]) -> Int {
  claim result <= dawn
  claim result == dawn or any route in routes { result == minutes_on(route) }

  // Nobody is given a minute that they'd have spent with an imp on the bed.
  claim every route in routes { result * route.imp.breed.pace <= route.length }

  min(first_arrival(routes), dawn)
}

// The time as a clock would give it, such as "12:05 am".
pub fn clock_time(minutes: Int) -> Text {
  hours = minutes / 60 % 24
  "{(hours + 11) % 12 + 1}:{(minutes % 60).zero_pad(2)} {if hours < 12 { "am" } else { "pm" }}"
}

// What would mislead: two different minutes that read the same.
pub proof fn times_read_apart(one: Int, other: Int) {
  require 0 <= one < other
  claim clock_time(one) != clock_time(other)
}
