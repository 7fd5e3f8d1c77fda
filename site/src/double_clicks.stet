// A click on some buttons changes the panel and may scroll the page, so the rest of a double click
// could land on anything. This guards the whole page against that.
import browser

// The latest run of clicks began on one of those buttons.
var is_dropping = false

// Such a button calls this as it's clicked. The rest of the run then presses nothing, and doesn't
// move the focus.
pub fn count_as_one() { @is_dropping = true }

pub fn watch() {
  document.on_mousedown(event => drop_if_repeated(event), capture: true)
  document.on_click(event => drop_if_repeated(event), capture: true)
}

fn drop_if_repeated(event: MouseEvent) {
  if event.detail <= 1 { @is_dropping = false }
  if @is_dropping {
    event.prevent_default()
    event.stop_propagation()
  }
}
