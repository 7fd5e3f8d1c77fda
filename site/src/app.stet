import widgets/tabs
import ./chalk_box { ChalkBox }
import ./forecast { Forecast }
import ./game
import ./hand
import ./level { Level }
import ./notice { Notice }
import ./stage { Stage }

fn enter(level: Level) {
  hand.cancel()
  game.enter(level)
}

view Page() {
  <main class="game dark">
    <header>
      <h1>"Chalk " <em>"until"</em> " Cockcrow"</h1>
      <tabs.Tabs
        id="rooms"
        aria-label="Rooms"
        items={Level.all}
        selected={game.level}
        on.select={enter(value)}
      >
        view label(level) { {level.title} }
      </tabs.Tabs>
    </header>
    <tabs.Panel id="rooms" class="room">
      <Stage/>
      <Notice/>
      <div class="panel"><Forecast/><ChalkBox/></div>
    </tabs.Panel>
  </main>
}
