import widgets/shortcuts
import widgets/tabs
import widgets/tooltips
import ./bedtime { Bedtime, NightClock, Verdict }
import ./chalk_box { ChalkBox }
import ./commands { run }
import ./forecast { Forecast }
import ./game
import ./level { Level }
import ./notice { Notice }
import ./stage { Stage }
import ./vigil

view Page() {
  var listener = shortcuts.Listener()

  <main
    class="game dark"
    on.keydown={if @listener.press(event, commands.keyed) is some(order) { run(order) }}
  >
    <header>
      <h1>"Chalk " <em>"until"</em> " Cockcrow"</h1>
      <tabs.Tabs
        id="rooms"
        aria-label="Rooms"
        items={Level.all}
        selected={game.level}
        on.select={run(:enter(value))}
      >
        view label(level) { {level.title} }
      </tabs.Tabs>
    </header>
    <tabs.Panel id="rooms" class="room">
      <Stage/>
      <Notice/>
      if vigil.phase != :evening { <NightClock/> }
      <div class="panel">
        <Forecast/>
        if vigil.phase == :over { <Verdict/> } else { <ChalkBox/> }
        <Bedtime/>
      </div>
    </tabs.Panel>
    <tooltips.Tooltips/>
  </main>
}
