// The night, as it's played out once the candle is blown.
import ./game
import ./progress
import ./rules/night { first_arrival, minutes_to_play }
import ./sound

pub type Phase = evening | night | over

const minutes_a_second = 24.0

pub var phase = Phase.evening
pub var minute = 0.0

// How far the ending has played, from 0 to 1.
pub var ending = 0.0

task pass_time {
  run while @phase != :evening and @ending < 1.0

  var last_frame = await Window.next_frame()
  loop {
    now = await Window.next_frame()

    // A hidden tab gets no frames, and the night should wait for it.
    seconds = min(now - last_frame, 250.0) / 1000.0
    last_frame = now
    if @phase == :over {
      @ending = min(@ending + seconds, 1.0)
    } else {
      @minute += seconds * minutes_a_second
      if @minute >= minutes_to_play(game.drawing.routes) { finish() }
    }
  }
}

// A night belongs to one drawing, and another tab may change that.
task end_with_drawing {
  restart on game.drawing.strokes

  relight()
}

pub fn go_on() {
  match @phase {
    :evening => begin()
    :night => finish()
    :over => relight()
  }
}

fn begin() {
  @phase = :night
  @minute = 0.0
  @ending = 0.0

  // On a phone, the button may be a long way below the room.
  Window.scroll_into_view("action")
}

fn finish() {
  @phase = :over
  @minute = minutes_to_play(game.drawing.routes)
  progress.keep_night(game.visit.floor)
  if game.drawing.lasts_until_dawn() { sound.crow() } else { sound.cackle() }
}

pub fn relight() { @phase = :evening }
