// How the night will go: the score, and when each imp gets to the bed.
import browser
import ./game
import ./hand
import ./paint/imps { Pose, paint_imp }
import ./paint/pen { Point }
import ./progress
import ./rules/imp { Breed }
import ./rules/night { clock_time, dawn, minutes_on, score }
import ./rules/route { Route }
import ./words { best_night }

pub view Forecast() {
  live minutes = score(hand.preview.routes)

  <section aria-label="Forecast" class.holds={@minutes == dawn}>
    <h2>
      "Night used up "
      if progress.ledger.best_in(game.level) is some(best) {
        <span id="best">{best_night(best)}</span>
      }
    </h2>
    <p id="score"><strong>{@minutes}</strong> " of {dawn} minutes"</p>
    <ul aria-label="When each imp reaches the bed">
      for route in hand.preview.routes key route.imp { <ImpRow route={route}/> }
    </ul>
    <p class="scale" aria-hidden="true"><span>"midnight"</span> <span>"cockcrow, 6 am"</span></p>
  </section>
}

view ImpRow(route: Route) {
  live breed = route.imp.breed
  live minutes = minutes_on(route)
  live has_twin = game.drawing.room.plan.imps.count(imp => imp.breed == @breed) > 1

  <li class={@breed.name} class.early={@minutes < dawn}>
    <canvas
      width="96"
      height="96"
      aria-hidden="true"
      on.mount={paint_portrait(element, @breed)}
    ></canvas>
    <span>
      {@breed.title} " "
      <small>
        "{@breed.width()} in. wide" if @has_twin { ", {route.imp.hole.nearest_edge().name}" }
      </small>
    </span>
    <span class="arrival">{clock_time(@minutes)}</span>
    <div class="track">
      <div style.width="{100.0 * F64(min(@minutes, dawn)) / F64(dawn)}%"></div>
    </div>
  </li>
}

fn paint_portrait(canvas: HTMLCanvasElement, breed: Breed) {
  pen = canvas.get_context("2d") else return
  cells = F64(breed.width()) + 5.0
  pen.scale(F64(canvas.width) / cells, F64(canvas.height) / cells)
  paint_imp(pen, breed, Pose { at: Point(cells / 2.0, cells / 2.0), heading: -0.7, stride: 0.0 })
}
