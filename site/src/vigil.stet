// The night, as it's played out once the candle is blown.
import ./game
import ./progress
import ./rules/night { dawn }
import ./rules/playback { Playback, ticks_a_minute }
import ./sound

pub type Phase = evening | night | over

const minutes_a_second = 24.0

pub var phase = Phase.evening

// The night that's being played, or else the latest one.
pub var tonight = Playback(game.drawing)

// It's the night of the drawing that's on the floor, and the verdict waits for its end.
tested claim if @phase != :evening {
  @tonight.drawing.routes == game.drawing.routes and @tonight.is_over() == (@phase == :over)
}

// No refusal waits out the night, to be shown again after it.
tested claim if @phase != :evening { game.visit.refusal is none }

// How far the ending has played, from 0 to 1.
pub var ending = 0.0

task pass_time {
  run while @phase != :evening and @ending < 1.0

  var last_frame = await Window.next_frame()
  loop {
    now = await Window.next_frame()

    // A hidden tab gets no frames, and the night should wait for it.
    seconds = min(now - last_frame, 250.0) / 1000.0
    last_frame = now
    if @phase == :over {
      @ending = min(@ending + seconds, 1.0)
    } else {
      ticks = seconds * minutes_a_second * F64(ticks_a_minute)
      @tonight.advance(ticks.round().to_int_clamped(0, dawn * ticks_a_minute))
      if @tonight.is_over() { finish() }
    }
  }
}

// A night belongs to one drawing, and another tab may change that.
task end_with_drawing {
  restart on game.drawing.strokes, game.plan, game.dare

  relight()
}

pub fn go_on() {
  match @phase {
    :evening => begin()
    :night => finish()
    :over => relight()
  }
}

fn begin() {
  game.forget_refusal()
  @phase = :night
  @tonight = Playback(game.drawing)
  @ending = 0.0

  // On a phone, the button may be a long way below the room.
  Window.scroll_into_view("action")
}

fn finish() {
  @phase = :over
  @tonight.skip_to_end()
  progress.keep_night(game.visit.floor)
  if game.drawing.lasts_until_dawn() { sound.crow() } else { sound.cackle() }
}

pub fn relight() { @phase = :evening }
