// How a mouse, a pen or a finger works the hand.
import ./hand
import ./moves { cell_under, cells_passed }

// Only the pointer that began a stroke can go on with it, so a resting palm does no harm.
var holder: Int? = none

pub fn press(event: PointerEvent) {
  if event.button != 0 or @holder is not none { return }

  // The keyboard is holding the tool down, and this press only lifts it.
  if hand.is_down { return hand.lift() }
  @holder = event.id
  hand.press(cell_under(event))
}

pub fn move(event: PointerEvent) {
  if @holder != event.id and hand.is_down { return }
  for cell in cells_passed(event) { hand.move_to(cell) }
}

pub fn release(event: PointerEvent, is_canceled: Bool = false) {
  if @holder != event.id { return }
  @holder = none
  if is_canceled { hand.cancel() } else { hand.lift() }
}

pub fn let_go() {
  @holder = none
  hand.cancel()
  hand.leave()
}
