// The routes that the imps mean to take.
import browser
import ../rules/route { Route }
import ./chalk { smoothed }
import ./imps { color_of }
import ./pen { Pen }

fn trace_route(pen: Pen, route: Route) {
  pen.begin_path()
  for at in 0..route.cells.size {
    point = smoothed(route.cells, at)
    pen.line_to(point.x, point.y)
  }
}

// A faint band that's as wide as the imp, so the player can see why it passes a crack by.
pub fn paint_lane(pen: Pen, route: Route) {
  trace_route(pen, route)
  pen.line_width = F64(route.imp.breed.width()) - 0.5
  pen.stroke_style = "rgb({color_of(route.imp.breed)} / 0.09)"
  pen.stroke()
}

// Dots that march toward the bed, faster for a faster imp.
pub fn paint_march(pen: Pen, route: Route, seconds: F64) {
  trace_route(pen, route)
  pen.line_width = 0.75
  pen.stroke_style = "rgb({color_of(route.imp.breed)} / 0.9)"
  pen.set_line_dash([0.01, 2.2])
  pen.line_dash_offset = -0.5 * seconds * F64(route.imp.breed.pace)
  pen.stroke()
  pen.set_line_dash(List<F64>())
}
