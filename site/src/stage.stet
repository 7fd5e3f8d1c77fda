// The room, as a stack of canvases. The scenery and the chalk are only painted when they've changed
// or been lost, and the action is painted in every frame.
import browser
import ./game
import ./hand
import ./keys
import ./paint/chalk_layer { paint_chalk_layer }
import ./paint/pen { clean_pen }
import ./paint/scenery { paint_scenery }
import ./picture { animate }
import ./pointer
import ./vigil

pub view Stage() {
  // When the browser's graphics restart, it gives each canvas back blank.
  var wipes = 0

  task show_scenery {
    restart on game.level, game.plan, @wipes

    await next_draw()
    if clean_pen(document.element("canvas#scenery")) is some(pen) {
      paint_scenery(pen, game.level, game.plan)
    }
  }

  task show_chalk {
    restart on picture.chalk_layer, @wipes

    await next_draw()
    if clean_pen(document.element("canvas#chalk")) is some(pen) {
      paint_chalk_layer(pen, picture.chalk_layer)
    }
  }

  <div
    class="stage"
    class.lit={vigil.phase == :evening}
    role="application"
    tabindex="0"
    aria-label="The {game.level.title}'s floor. The arrow keys move your hand, and Space presses or lifts it."
    on.mount={element.on_contextrestored(_ => @wipes += 1, capture: true)}
    on.pointerdown={pointer.press(event)}
    on.pointermove={pointer.move(event)}
    on.pointerup={pointer.release(event)}
    on.keydown={keys.steer(event)}
    on.blur={pointer.let_go()}
    on.pointerleave={hand.leave()}
    on.pointercancel={pointer.release(event, is_canceled: true)}
  >
    <canvas id="scenery" width="1600" height="1200"></canvas>
    <canvas id="chalk" width="1600" height="1200"></canvas>
    <canvas id="action" width="1280" height="960" on.mount={await animate(element)}></canvas>
  </div>
}
