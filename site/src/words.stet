// What the page says about the game.
import ./rules/drawing { Refusal }
import ./rules/night { clock_time, dawn, first_arrival, score }
import ./rules/playback { winning_route }
import ./rules/route { Route }

// The page calls a cell an inch.
pub fn inches(length: Int) -> Text { "{length / 10}.{length % 10}" }

pub fn explain(refusal: Refusal) -> Text {
  match refusal {
    :leaves_no_mark => "Chalk only takes on bare floor."
    :too_little_chalk => "There's too little chalk left. Rub out a stroke to get some back."
    :seals_out(imp) => "Refused: that would seal {imp.breed.title} out. Leave a gap {imp.breed.width()} inches wide. No chalk was spent."
    :blocks_hole(imp) => "Refused: that would block {imp.breed.title}'s mousehole. Draw further from it. No chalk was spent."
  }
}

pub fn verdict(routes: [Route]) -> Text {
  claim if winning_route(routes) is some(first) {
    result.starts_with("{first.imp.breed.title} got to the bed at {clock_time(score(routes))}")
  } else {
    result.starts_with("Your drawing used up all {score(routes)} minutes.")
  }

  arrival = first_arrival(routes)
  margin = (arrival - dawn).abs().with_noun("minute", "minutes")
  if winning_route(routes) is some(first) {
    return "{first.imp.breed.title} got to the bed at {clock_time(arrival)}, {margin} short of dawn."
  }

  "Your drawing used up all {dawn} minutes. The sun turned the imps to stone, with {margin} to spare."
}

pub fn best_night(arrival: Int) -> Text {
  if arrival > dawn { "Best: {dawn} + {arrival - dawn}" } else { "Best: {arrival}" }
}

expect [0, 7, 3200].map(inches) == ["0.0", "0.7", "320.0"]
