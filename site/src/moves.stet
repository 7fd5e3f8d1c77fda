// The cells that a pointer's event stands for.
import browser
import ./rules/grid { Cell, columns, rows }

// A busy browser reports several moves in one event, whose own place is only the last of them.
pub fn cells_passed(event: PointerEvent) -> List<Cell> {
  moves = moves_in(event)
  if moves.is_empty() { return [cell_under(event)] }
  (left, top) = (event.client_x - event.x, event.client_y - event.y)
  moves.map(move => cell_under(PointerEvent {
    ..event,
    x: move.client_x - left,
    y: move.client_y - top,
  }))
}

// Older browsers don't list them, and none does for a page that's neither https nor localhost.
fn moves_in(event: PointerEvent) -> List<browser.PointerEvent> {
  batch = browser.event_of(event.handle)?.as<browser.PointerEvent>() else return []
  if batch.supports("getCoalescedEvents") { batch.get_coalesced_events() } else { [] }
}

pub fn cell_under(event: PointerEvent) -> Cell {
  Cell {
    x: (event.x / event.width * F64(columns)).floor().to_int_clamped(0, columns - 1),
    y: (event.y / event.height * F64(rows)).floor().to_int_clamped(0, rows - 1),
  }
}
