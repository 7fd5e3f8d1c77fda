// The room, as a stack of canvases. Each is painted only when what it shows has changed.
import browser
import ./game
import ./paint/pen { Pen, clean_pen }
import ./paint/scenery { paint_scenery }

pub view Stage() {
  task show_scenery {
    restart on game.level

    await next_draw()
    canvas = document.element("canvas#scenery")
    if clean_pen(canvas) is some(pen) { paint_scenery(pen, game.level) }
  }

  <div class="stage" role="img" aria-label="The {game.level.title}'s floor">
    <canvas id="scenery" width="1600" height="1200"></canvas>
  </div>
}
