// The keys that move the hand while the room has the focus. The shortcuts are in commands.stet.
import ./hand

pub fn steer(event: KeyEvent) {
  if event.ctrl or event.alt or event.meta { return }
  step = if event.shift { 1 } else { 4 }
  match event.key {
    "ArrowLeft" => hand.nudge(-step, 0)
    "ArrowRight" => hand.nudge(step, 0)
    "ArrowUp" => hand.nudge(0, -step)
    "ArrowDown" => hand.nudge(0, step)
    " " | "Enter" => if not event.repeat { hand.press_or_lift() }
    else => return
  }

  event.prevent_default()
}
