// The clock over the room, the verdict, and the button that moves the night along.
import browser
import icons { Icon }
import ./commands { Order, run }
import ./game
import ./level { lessons }
import ./progress
import ./rules/night { clock_time, first_arrival }
import ./vigil
import ./words { verdict }

live headline: Text = if game.drawing.lasts_until_dawn() {
  "Cock-a-doodle-doo!"
} else {
  "Pinched!"
}

pub view NightClock() {
  <p class="clock" role="timer">{clock_time(vigil.tonight.minute())}</p>
}

pub view Verdict() {
  <section class="verdict" class.won={game.drawing.lasts_until_dawn()} role="alert">
    <h3>{@headline}</h3>
    <p>{verdict(game.drawing.routes)}</p>
    if game.to_beat is some(arrival) and first_arrival(game.drawing.routes) > arrival {
      <p>"You've beaten the dare."</p>
    }
    if game.drawing.lasts_until_dawn()
        and game.level.is_lesson()
        and lessons.all(level => progress.ledger.has_survived(level)) {
      <p>"You've seen the dawn in every room. You're an apprentice no longer."</p>
    }
  </section>
}

// One button serves for all three phases, so that it keeps the keyboard's focus.
pub view Bedtime() {
  live onward = if vigil.phase == :over and game.drawing.lasts_until_dawn() {
    game.level.next()
  } else {
    none
  }

  // The latest run of clicks began on one of these buttons.
  var was_clicked = false

  fn click(order: Order) {
    @was_clicked = true
    run(order)
  }

  fn drop_if_repeated(event: MouseEvent) {
    if event.detail <= 1 { @was_clicked = false }
    if @was_clicked {
      event.prevent_default()
      event.stop_propagation()
    }
  }

  // A click here changes the panel and may scroll the page, so the rest of a double click could
  // land on anything. It mustn't press that, or take the focus there.
  fn watch_for_double_clicks() {
    document.on_mousedown(event => drop_if_repeated(event), capture: true)
    document.on_click(event => drop_if_repeated(event), capture: true)
  }

  if @onward is some(next) {
    <button class="primary" on.click={click(:enter(next))}>"On to the {next.title}"</button>
  }

  <button
    class.primary={vigil.phase != :night and @onward is none}
    on.mount={watch_for_double_clicks()}
    on.click={click(:go_on)}
  >
    match vigil.phase {
      :evening => { <Icon name={icons.moon}/> "Blow out the candle" }
      :night => { <Icon name={icons.fast_forward}/> "Skip to the end" }
      :over => { <Icon name={icons.flame}/> "Back to the drawing" }
    }
  </button>
}
