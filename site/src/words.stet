// What the page says about the game.
import ./rules/layout { max_imps, max_inches, max_pieces, max_side, min_inches, min_side }
import ./rules/night { clock_time, dawn, first_arrival, score }
import ./rules/playback { winning_route }
import ./rules/refusal { FurnishingRefusal, Refusal }
import ./rules/route { Route }

// The page calls a cell an inch.
pub fn inches(length: Int) -> Text { "{length / 10}.{length % 10}" }

pub fn explain(refusal: Refusal) -> Text {
  match refusal {
    :stroke(:leaves_no_mark) => "Chalk only takes on bare floor."
    :stroke(:too_little_chalk) | :rub =>
      "There's too little chalk left. Rub out a stroke to get some back."
    :stroke(:seals_out(imp)) => "Refused: that would seal {imp.breed.title} out. Leave a gap {imp.breed.width()} inches wide. No chalk was spent."
    :stroke(:blocks_hole(imp)) => "Refused: that would block {imp.breed.title}'s mousehole. Draw further from it. No chalk was spent."
    :furnishing(why) => "Refused: {reason_for(why)}"
  }
}

pub fn reason_for(refusal: FurnishingRefusal) -> Text {
  match refusal {
    :flawed(:wrong_size) => "each side of a piece must be {min_side} to {max_side} inches."
    :flawed(:piece_count) => "the room holds no more than {max_pieces} pieces."
    :flawed(:imp_count) => "the room must have 1 to {max_imps} imps."
    :flawed(:chalk_amount) =>
      "the chalk must be {min_inches} to {max_inches} inches, and a whole number."
    :flawed(:off_the_floor) => "that would leave the floor."
    :flawed(:overlap) => "two things would share the same bit of floor."
    :disturbs(strokes) => {
      which = if strokes.size == 1 { "stroke" } else { "strokes" }
      "that would cover chalk, or uncover floor that a stroke passed over. Rub out the red {which} first."
    }
    :strokes_cost(cost) => "your strokes cost {inches(cost)} inches, which is more chalk than that."
    :seals_out(imp) =>
      "that would seal {imp.breed.title} out. Leave a gap {imp.breed.width()} inches wide."
  }
}

pub fn verdict(routes: [Route]) -> Text {
  claim if winning_route(routes) is some(first) {
    result.starts_with("{first.imp.breed.title} got to the bed at {clock_time(score(routes))}")
  } else {
    result.starts_with("Your drawing used up all {score(routes)} minutes.")
  }

  arrival = first_arrival(routes)
  margin = (arrival - dawn).abs().with_noun("minute", "minutes")
  if winning_route(routes) is some(first) {
    return "{first.imp.breed.title} got to the bed at {clock_time(arrival)}, {margin} short of dawn."
  }

  "Your drawing used up all {dawn} minutes. The sun turned the imps to stone, with {margin} to spare."
}

pub fn night_length(arrival: Int) -> Text {
  if arrival > dawn { "{dawn} + {arrival - dawn}" } else { "{arrival}" }
}

expect [0, 7, 3200].map(inches) == ["0.0", "0.7", "320.0"]
