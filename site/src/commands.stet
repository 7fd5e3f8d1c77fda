// What the buttons and their shortcuts do.
import widgets/shortcuts { Command }
import ./dares
import ./game
import ./hand { Tool }
import ./hints
import ./level { Level }
import ./rules/dare { Dare }
import ./rules/furnishing { Change }
import ./vigil

pub type Order =
  | pick_up(Tool)
  | undo
  | redo
  | sweep
  | furnish(Change)
  | hint
  | hide_hints
  | go_on
  | cancel
  | enter(Level)
  | take_up(Dare)

pub live keyed: List<Command<Order>> = [
  Command { id: :pick_up(:chalk), label: "Draw freehand", keys: "c" },
  Command { id: :pick_up(:ruler), label: "Draw straight lines", keys: "r" },
  Command { id: :pick_up(:rag), label: "Rub out a stroke", keys: "e" },
  Command { id: :pick_up(:thumb), label: "Rub out a bit of a stroke", keys: "t" },
  Command { id: :undo, label: "Undo", keys: "mod+z" },
  Command { id: :redo, label: "Redo", keys: "mod+shift+z" },
  Command { id: :go_on, label: "Blow out the candle, or skip to the end", keys: "b" },
  Command { id: :cancel, label: "Give up a stroke, or the night", keys: "escape" },
]

pub fn run(order: Order) {
  // A stroke that's half drawn mustn't land on a floor that has changed under it.
  hand.cancel()
  dares.forget_smudge()
  if order != :go_on { vigil.relight() }
  match order {
    :pick_up(tool) => hand.pick_up(tool)
    :undo => game.undo()
    :redo => game.redo()
    :sweep => game.sweep()
    :furnish(change) => game.furnish(change)
    :hint => hints.ask()
    :hide_hints => hints.hide()
    :enter(level) => enter(level)
    :take_up(dare) => game.take_up(dare)
    :go_on => vigil.go_on()
    :cancel => {}
  }

  if game.level != :spare or vigil.phase != :evening { hand.stop_furnishing() }
}

fn enter(level: Level) {
  hints.hide()
  game.enter(level)
}
