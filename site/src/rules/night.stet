// The night, and the score. Times are in minutes after midnight.
import ./route { Route }

pub const dawn = 360

const a_day = 24 * 60

// How many whole minutes the imp takes to reach the bed.
pub fn minutes_on(route: Route) -> Int { route.length.floor_div(route.imp.breed.pace) }

// How long the quickest imp takes, which may be longer than the night.
pub fn first_arrival(routes: [Route]) -> Int {
  claim routes.is_empty() or any route in routes { result == minutes_on(route) }
  claim every route in routes { result <= minutes_on(route) }

  routes.map(minutes_on).min() else dawn
}

// The minutes of night that a drawing uses up.
pub fn score(routes: [Route]) -> Int {
  claim result <= dawn
  claim result == dawn or any route in routes { result == minutes_on(route) }

  // Nobody is given a minute that they'd have spent with an imp on the bed.
  claim every route in routes { result * route.imp.breed.pace <= route.length }

  min(first_arrival(routes), dawn)
}

// The time as a clock would give it, and any whole days, such as "12:05 am" or "12:05 am +1 day".
pub fn clock_time(minutes: Int) -> Text {
  "{hour_on_the_dial(minutes)}:{(minutes % 60).zero_pad(2)} {half_and_day(minutes)}"
}

fn hour_on_the_dial(minutes: Int) -> Int { (minutes / 60 + 11) % 12 + 1 }

fn half_and_day(minutes: Int) -> Text {
  half = if minutes % a_day < a_day / 2 { "am" } else { "pm" }
  match minutes / a_day {
    0 => half
    1 => "{half} +1 day"
    days => "{half} +{days} days"
  }
}

// What would mislead: two different minutes that read the same.
pub proof fn times_read_apart(one: Int, other: Int) {
  require 0 <= one < other
  claim clock_time(one) != clock_time(other)

  // The hour and the minute fix a time within half a day, and the rest says which half that is.
  prove if half_and_day(one) == half_and_day(other) { one / (a_day / 2) == other / (a_day / 2) }
}
