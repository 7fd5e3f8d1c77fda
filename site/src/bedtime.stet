// The clock over the room, the verdict, and the button that moves the night along.
import icons { Icon }
import ./commands { Order, run }
import ./double_clicks
import ./game
import ./level { lessons }
import ./progress
import ./rules/night { clock_time, first_arrival }
import ./vigil
import ./words { verdict }

live headline: Text = if game.drawing.lasts_until_dawn() {
  "Cock-a-doodle-doo!"
} else {
  "Pinched!"
}

pub view NightClock() {
  <p class="clock" role="timer">{clock_time(vigil.tonight.minute())}</p>
}

pub view Verdict() {
  <section class="verdict" class.won={game.drawing.lasts_until_dawn()} role="alert">
    <h3>{@headline}</h3>
    <p>{verdict(game.drawing.routes)}</p>
    if game.to_beat is some(arrival) and first_arrival(game.drawing.routes) > arrival {
      <p>"You've beaten the dare."</p>
    }
    if game.drawing.lasts_until_dawn()
        and game.level.is_lesson()
        and lessons.all(level => progress.ledger.has_survived(level)) {
      <p>"You've seen the dawn in every room. You're an apprentice no longer."</p>
    }
  </section>
}

// One button serves for all three phases, so that it keeps the keyboard's focus.
pub view Bedtime() {
  live onward = if vigil.phase == :over and game.drawing.lasts_until_dawn() {
    game.level.next()
  } else {
    none
  }

  fn click(order: Order) {
    double_clicks.count_as_one()
    run(order)
  }

  if @onward is some(next) {
    <button class="primary" on.click={click(:enter(next))}>"On to the {next.title}"</button>
  }

  <button class.primary={vigil.phase != :night and @onward is none} on.click={click(:go_on)}>
    match vigil.phase {
      :evening => { <Icon name={icons.moon}/> "Blow out the candle" }
      :night => { <Icon name={icons.fast_forward}/> "Skip to the end" }
      :over => { <Icon name={icons.flame}/> "Back to the drawing" }
    }
  </button>
}
