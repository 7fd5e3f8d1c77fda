// The row of rooms. A sun marks each one in which the apprentice has seen the dawn.
import icons { Icon }
import widgets/tabs
import ./commands { run }
import ./game
import ./level { Level }
import ./progress

pub view Rooms() {
  <tabs.Tabs
    id="rooms"
    aria-label="Rooms"
    items={Level.all.filter(level => progress.ledger.can_enter(level))}
    selected={game.level}
    on.select={run(:enter(value))}
  >
    view label(level) {
      {level.title}
      if progress.ledger.has_survived(level) {
        <span class="sun" role="img" aria-label="(survived)"><Icon name={icons.sun}/></span>
      }
    }
  </tabs.Tabs>
}
