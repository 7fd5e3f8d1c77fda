import ./level { lessons, plan_of }
import ./rules/drawing { Drawing }
import ./rules/night { minutes_on }
import ./rules/samples { draw_whole }

// These times were also worked out by a separate program.
table arrivals_in(level: Level) -> List<Int> {
  :garret     => [478]
  :scullery   => [403, 398]
  :library    => [540, 444, 624]
  :undercroft => [412, 391]
  :glasshouse => [656, 490, 403]
  :study      => [373, 386, 405, 670]
  else        => []
}

test "each of the six rooms can be won with its own chalk, by following the hints" {
  level = lessons[each(0..lessons.size)]
  var drawing = Drawing(plan_of(level))
  for trail in masters_trails(level) { draw_whole(edit drawing, trail) }
  expect drawing.lasts_until_dawn()
  expect drawing.routes.map(minutes_on) == arrivals_in(level)
}
