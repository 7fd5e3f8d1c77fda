// The night as it's shown. Its time is in whole ticks, so that the clock, the imps' places and the
// verdict agree with the score exactly, with no rounding between them.
import ./grid { step_length }
import ./imp { Breed }
import ./night { dawn, first_arrival, minutes_on, score }
import ./route { Route }
import ./way { length_of }
import ./drawing { Drawing }

// Every pace divides this, so an imp always arrives on a tick.
pub const ticks_a_minute = 2520

// How many ticks the imp takes to go a tenth of a cell.
fn slowness(breed: Breed) -> Int {
  claim result * breed.pace == ticks_a_minute

  ticks_a_minute / breed.pace
}

fn ticks_on(route: Route) -> Int {
  claim result.floor_div(ticks_a_minute) == minutes_on(route)

  route.length * slowness(route.imp.breed)
}

// The route of the imp that gets to the bed first, unless dawn comes before it.
pub fn winning_route(routes: [Route]) -> Route? {
  claim (result is none) == (score(routes) == dawn)
  claim if result is some(first) { routes.has(first) and minutes_on(first) == score(routes) }

  // No imp is ahead of it, even by part of a minute.
  claim if result is some(first) {
    every other in routes {
      first.length * other.imp.breed.pace <= other.length * first.imp.breed.pace
    }
  }

  first = try routes.min_by(ticks_on)
  if minutes_on(first) < dawn { first } else { none }
}

// The night is over at dawn, or at the very moment when an imp gets to the bed.
fn ticks_to_play(routes: [Route]) -> Int {
  claim result.floor_div(ticks_a_minute) == score(routes) and result <= dawn * ticks_a_minute
  claim every route in routes { result <= ticks_on(route) }

  if winning_route(routes) is some(first) { ticks_on(first) } else { dawn * ticks_a_minute }
}

// How many whole steps along its route an imp is, and how much of the next one it has taken.
pub data Steps { whole: Int, part: F64 }

fn steps_taken(route: Route, tick: Int) -> Steps {
  spec ticks_each = slowness(route.imp.breed)
  require tick >= 0 and not route.cells.is_empty()
  claim 0 <= result.whole < route.cells.size

  // It has had time for those steps, and not for one more.
  claim length_of(route.cells[..result.whole + 1]) * ticks_each <= tick
  claim if result.whole + 1 < route.cells.size {
    tick < length_of(route.cells[..result.whole + 2]) * ticks_each
  }

  var left = tick
  for at in 1..route.cells.size {
    invariant 0 <= left and left == tick - length_of(route.cells[..at]) * ticks_each

    step = step_length(route.cells[at - 1], route.cells[at]) * slowness(route.imp.breed)
    if left < step { return Steps { whole: at - 1, part: F64(left) / F64(step) } }
    left -= step
  }

  Steps { whole: route.cells.size - 1, part: 0.0 }
}

// One drawing's night, and how far it has got.
pub type Playback { pub readonly drawing: Drawing, tick: Int, last_tick: Int }
  claim 0 <= @tick <= @last_tick and @last_tick == ticks_to_play(@drawing.routes)
  claim @last_tick / ticks_a_minute == score(@drawing.routes)

pub fn Playback.new(take drawing: Drawing) -> Playback {
  claim result.drawing == old drawing and result.minute() == 0

  Playback { drawing, tick: 0, last_tick: ticks_to_play(drawing.routes) }
}

pub fn Playback.is_over(self) -> Bool { @tick == @last_tick }

pub fn Playback.advance(edit self, ticks: Size) {
  claim @drawing == old @drawing and @tick == min(old @tick + ticks, @last_tick)

  @tick += min(ticks, @last_tick - @tick)
}

pub fn Playback.skip_to_end(edit self) {
  claim @drawing == old @drawing and @is_over()

  @tick = @last_tick
}

// The minute on the clock, which never passes the score, and stops on it.
pub fn Playback.minute(self) -> Int {
  claim 0 <= result <= score(@drawing.routes)
  claim if @is_over() { result == score(@drawing.routes) }

  @tick / ticks_a_minute
}

// For what moves smoothly, such as the moonlight.
pub fn Playback.exact_minute(self) -> F64 { F64(@tick) / F64(ticks_a_minute) }

pub fn Playback.steps_on(self, route: Route) -> Steps {
  claim result.whole == steps_taken(route, @tick).whole

  steps_taken(route, @tick)
}

spec fn Playback.shows_on_bed(self, route: Route) -> Bool {
  require not route.cells.is_empty()

  @drawing.room.plan.bed.has(route.cells[@steps_on(route).whole])
}

// What would look like cheating: an imp that's on the bed while the night goes on.
pub proof fn no_imp_arrives_early(night: Playback, route: Route) {
  require night.drawing.routes.has(route)
  claim if night.shows_on_bed(route) { night.is_over() }
}

// Or a verdict that blames an imp which hasn't got there.
pub proof fn the_winner_ends_on_the_bed(night: Playback, route: Route) {
  require night.is_over() and winning_route(night.drawing.routes) == route
  claim night.shows_on_bed(route)
}
