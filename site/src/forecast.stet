// How the night will go: the score, and when each imp gets to the bed.
import browser
import ./game
import ./hand
import ./paint/imps { Pose, paint_imp }
import ./paint/pen { Point }
import ./progress
import ./rules/imp { Breed, Imp }
import ./rules/night { clock_time, dawn, minutes_on, score }
import ./rules/route { Route }
import ./words { night_length }

pub view Forecast() {
  live minutes = score(hand.preview.routes)

  <section aria-label="Forecast" class.holds={@minutes == dawn}>
    <h2>
      "Night used up "
      if progress.ledger.best_in(game.level) is some(best) {
        <span id="best">"Best: {night_length(best)}"</span>
      }
    </h2>
    <p id="score"><strong>{@minutes}</strong> " of {dawn} minutes"</p>
    if game.to_beat is some(arrival) { <p id="to-beat">"To beat: {night_length(arrival)}"</p> }
    <ul aria-label="When each imp reaches the bed">
      for route in hand.preview.routes key route.imp { <ImpRow route={route}/> }
    </ul>
    <p class="scale" aria-hidden="true"><span>"midnight"</span> <span>"cockcrow, 6 am"</span></p>
  </section>
}

view ImpRow(route: Route) {
  live breed = route.imp.breed
  live minutes = minutes_on(route)

  <li class={@breed.name} class.early={@minutes < dawn}>
    <canvas
      width="96"
      height="96"
      aria-hidden="true"
      on.mount={keep_portrait(element, @breed)}
    ></canvas>
    <span>
      {@breed.title} " "
      <small>
        "{@breed.width()} in. wide{whereabouts(route.imp, hand.preview.room.plan.imps)}"
      </small>
    </span>
    <span class="arrival">{clock_time(@minutes)}</span>
    <div class="track">
      <div style.width="{100.0 * F64(min(@minutes, dawn)) / F64(dawn)}%"></div>
    </div>
  </li>
}

// Imps of one breed are told apart by their walls, and then by their order along the wall.
fn whereabouts(imp: Imp, imps: [Imp]) -> Text {
  twins = imps.filter(other => other.breed == imp.breed and other != imp).map(other => other.hole)
  if twins.is_empty() { return "" }
  edge = imp.hole.nearest_edge()
  neighbors = twins.filter(hole => hole.nearest_edge() == edge)
  if neighbors.is_empty() { return ", {edge.name}" }
  ", {edge.name} {1 + neighbors.count(hole => hole.index() < imp.hole.index())}"
}

// When the browser's graphics restart, it gives the canvas back blank.
fn keep_portrait(canvas: HTMLCanvasElement, breed: Breed) {
  paint_portrait(canvas, breed)
  canvas.on_contextrestored(_ => paint_portrait(canvas, breed))
}

fn paint_portrait(canvas: HTMLCanvasElement, breed: Breed) {
  pen = canvas.get_context("2d") else return
  cells = F64(breed.width()) + 5.0
  pen.set_transform(F64(canvas.width) / cells, 0, 0, F64(canvas.height) / cells, 0, 0)
  paint_imp(pen, breed, Pose { at: Point(cells / 2.0, cells / 2.0), heading: -0.7, stride: 0.0 })
}
