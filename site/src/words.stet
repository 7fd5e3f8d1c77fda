// What the page says about the game.
import ./rules/drawing { Refusal }

// The page calls a cell an inch.
pub fn inches(length: Int) -> Text { "{length / 10}.{length % 10}" }

pub fn explain(refusal: Refusal) -> Text {
  match refusal {
    :leaves_no_mark => "Chalk only takes on bare floor."
    :too_little_chalk => "There's too little chalk left. Rub out a stroke to get some back."
    :seals_out(imp) => "Refused: that would seal {imp.breed.title} out. Leave a gap {imp.breed.width()} inches wide. No chalk was spent."
  }
}

expect [0, 7, 3200].map(inches) == ["0.0", "0.7", "320.0"]
