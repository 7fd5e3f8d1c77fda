import widgets/tabs
import ./game
import ./level { Level, story_of }
import ./stage { Stage }

view Page() {
  <main class="game dark">
    <header>
      <h1>"Chalk " <em>"until"</em> " Cockcrow"</h1>
      <tabs.Tabs
        id="rooms"
        aria-label="Rooms"
        items={Level.all}
        selected={game.level}
        on.select={game.enter(value)}
      >
        view label(level) { {level.title} }
      </tabs.Tabs>
    </header>
    <tabs.Panel id="rooms" class="room">
      <Stage/>
      <p class="notice">{story_of(game.level)}</p>
    </tabs.Panel>
  </main>
}
