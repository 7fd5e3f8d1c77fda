// The room, as a stack of canvases. Each is painted only when its picture has changed or been lost.
import browser
import ./game
import ./hand
import ./hints
import ./paint/pen { clean_pen }
import ./paint/scenery { paint_scenery }
import ./picture { animate, paint_chalk }
import ./rules/grid { Cell, columns, rows }
import ./vigil

pub view Stage() {
  // Only the pointer that began a stroke can go on with it, so a resting palm does no harm.
  var pointer: Int? = none

  // When the browser's graphics restart, it gives each canvas back blank.
  var wipes = 0

  task show_scenery {
    restart on game.level, game.plan, @wipes

    await next_draw()
    if clean_pen(document.element("canvas#scenery")) is some(pen) {
      paint_scenery(pen, game.level, game.plan)
    }
  }

  task show_chalk {
    restart on game.drawing.strokes,
      game.level,
      game.plan,
      hand.trail,
      hand.stroke_under_rag,
      hand.rub,
      picture.strokes_in_the_way,
      hints.shown,
      vigil.phase,
      @wipes

    await next_draw()
    if clean_pen(document.element("canvas#chalk")) is some(pen) { paint_chalk(pen) }
  }

  fn press(event: PointerEvent) {
    if event.button != 0 or @pointer is not none { return }

    // The keyboard is holding the tool down, and this press only lifts it.
    if hand.is_down { return hand.lift() }
    @pointer = event.id
    hand.press(cell_under(event))
  }

  fn move(event: PointerEvent) {
    if @pointer != event.id and hand.is_down { return }
    for cell in cells_passed(event) { hand.move_to(cell) }
  }

  fn release(event: PointerEvent, is_canceled: Bool = false) {
    if @pointer != event.id { return }
    @pointer = none
    if is_canceled { hand.cancel() } else { hand.lift() }
  }

  fn let_go() {
    @pointer = none
    hand.cancel()
    hand.leave()
  }

  <div
    class="stage"
    class.lit={vigil.phase == :evening}
    role="application"
    tabindex="0"
    aria-label="The {game.level.title}'s floor. The arrow keys move your hand, and Space presses or lifts it."
    on.mount={element.on_contextrestored(_ => @wipes += 1, capture: true)}
    on.pointerdown={press(event)}
    on.pointermove={move(event)}
    on.pointerup={release(event)}
    on.keydown={steer(event)}
    on.blur={let_go()}
    on.pointerleave={hand.leave()}
    on.pointercancel={release(event, is_canceled: true)}
  >
    <canvas id="scenery" width="1600" height="1200"></canvas>
    <canvas id="chalk" width="1600" height="1200"></canvas>
    <canvas id="action" width="1280" height="960" on.mount={await animate(element)}></canvas>
  </div>
}

fn steer(event: KeyEvent) {
  if event.ctrl or event.alt or event.meta { return }
  step = if event.shift { 1 } else { 4 }
  match event.key {
    "ArrowLeft" => hand.nudge(-step, 0)
    "ArrowRight" => hand.nudge(step, 0)
    "ArrowUp" => hand.nudge(0, -step)
    "ArrowDown" => hand.nudge(0, step)
    " " | "Enter" => if not event.repeat { hand.press_or_lift() }
    else => return
  }

  event.prevent_default()
}

// A busy browser reports several moves in one event, whose own place is only the last of them.
fn cells_passed(event: PointerEvent) -> List<Cell> {
  moves = moves_in(event)
  if moves.is_empty() { return [cell_under(event)] }
  (left, top) = (event.client_x - event.x, event.client_y - event.y)
  moves.map(move => cell_under(PointerEvent {
    ..event,
    x: move.client_x - left,
    y: move.client_y - top,
  }))
}

// Older browsers don't list them, and none does for a page that's neither https nor localhost.
fn moves_in(event: PointerEvent) -> List<browser.PointerEvent> {
  batch = browser.event_of(event.handle)?.as<browser.PointerEvent>() else return []
  if batch.supports("getCoalescedEvents") { batch.get_coalesced_events() } else { [] }
}

fn cell_under(event: PointerEvent) -> Cell {
  Cell {
    x: (event.x / event.width * F64(columns)).floor().to_int_clamped(0, columns - 1),
    y: (event.y / event.height * F64(rows)).floor().to_int_clamped(0, rows - 1),
  }
}
