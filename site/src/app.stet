import widgets/shortcuts
import widgets/tabs
import widgets/tooltips
import ./bedtime { Bedtime, NightClock, Verdict }
import ./chalk_box { ChalkBox }
import ./commands { run }
import ./dares { DareButton }
import ./double_clicks
import ./forecast { Forecast }
import ./game
import ./help { Help }
import ./hints { HintButton }
import ./notice { Notice }
import ./progress
import ./rooms { Rooms }
import ./sound { SoundSwitch }
import ./stage { Stage }
import ./vigil
import ./workbench { FurnishButton }

// A handler that saved in some other way could go round the Ledger's claims. The sound switch has a
// slot of its own.
claim never uses Storage.set except [
  progress.keep_level,
  progress.keep_floor,
  progress.keep_night,
  progress.keep_dare,
  SoundSwitch,
]

// A drawing is saved whole, so a tab first has to look for strokes that it hasn't heard of.
claim before progress.keep_floor(_) { progress.read_again called }

// A best is only set by the end of a night.
claim never uses progress.keep_night except [vigil.finish]

view Page() {
  var listener = shortcuts.Listener()

  fn hear(event: KeyEvent) {
    order = @listener.press(event, commands.keyed) else return

    // A key that's held a moment too long would otherwise skip the night that it began.
    if not (event.repeat and order == :go_on) { run(order) }
  }

  <main class="game dark" on.mount={double_clicks.watch()} on.keydown={hear(event)}>
    <header>
      <h1>"Chalk " <em>"until"</em> " Cockcrow"</h1>
      <Rooms/>
      <div class="extras"><SoundSwitch/><Help/></div>
    </header>
    <tabs.Panel id="rooms" class="room">
      <Stage/>
      <Notice/>
      if vigil.phase != :evening { <NightClock/> }
      <div class="panel">
        <Forecast/>
        if vigil.phase == :over { <Verdict/> } else { <ChalkBox/> }
        if game.level == :spare {
          <div class="own-room">
            if vigil.phase == :evening { <FurnishButton/> }
            <DareButton/>
          </div>
        }
        <Bedtime/>
        if vigil.phase == :evening { <HintButton/> }
      </div>
    </tabs.Panel>
    <tooltips.Tooltips/>
  </main>
}
