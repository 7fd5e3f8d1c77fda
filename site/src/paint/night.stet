// The room in the dark, with the imps abroad.
import browser
import ../rules/drawing { Drawing }
import ../rules/grid { Area, columns, rows }
import ../rules/night { dawn }
import ../rules/playback { Playback, Steps }
import ../rules/route { Route }
import ./bed { Mood, paint_face }
import ./chalk { smoothed, trace_marks }
import ./imps { Pose, color_of, paint_imp, paint_statue }
import ./pen { Pen, Point, box, disc, glow, outline }

// `ending` goes from 0 to 1 once the night is over.
pub fn paint_night(pen: Pen, tonight: Playback, ending: F64) {
  drawing = tonight.drawing
  minute = tonight.exact_minute()
  bed = drawing.room.plan.bed
  daylight = if drawing.lasts_until_dawn() { ending } else { 0.0 }
  paint_darkness(pen, tonight, daylight)
  paint_window_light(pen, minute, daylight)

  mood: Mood = if daylight > 0.0 { :happy } else if ending > 0.0 { :startled } else { :asleep }
  paint_face(pen, bed, mood)
  if mood == :asleep { paint_snores(pen, bed, minute) }

  for route in drawing.routes { paint_footprints(pen, route, tonight) }
  for route in drawing.routes.sorted_by(route => -route.imp.breed.reach) {
    pose = pose_at(route, tonight)
    if daylight < 1.0 { paint_imp(pen, route.imp.breed, pose) }
    if daylight > 0.0 { paint_statue(pen, route.imp.breed, pose, daylight) }
  }
}

fn pose_at(route: Route, tonight: Playback) -> Pose {
  last = route.cells.size - 1
  Steps { whole, part } = tonight.steps_on(route)
  (from, to) = (smoothed(route.cells, whole), smoothed(route.cells, min(whole + 1, last)))
  behind = smoothed(route.cells, max(whole - 2, 0))
  Pose {
    at: Point(from.x + part * (to.x - from.x), from.y + part * (to.y - from.y)),
    heading: (to.y - behind.y).atan2(to.x - behind.x),
    stride: 0.6 * tonight.exact_minute(),
  }
}

// The dark is laid over everything, and then lifted from whatever shines.
fn paint_darkness(pen: Pen, tonight: Playback, daylight: F64) {
  drawing = tonight.drawing
  minute = tonight.exact_minute()
  dusk = min(minute / 12.0, 1.0)
  graying = ((minute - F64(dawn - 60)) / 60.0).clamp(0.0, 1.0)
  depth = dusk * (0.74 - 0.25 * graying) * (1.0 - daylight)
  box(pen, "rgb({6.0 + 45.0 * graying} 8 38 / {depth})", 0.0, 0.0, F64(columns), F64(rows))

  pen.global_composite_operation = :destination_out
  bed = drawing.room.plan.bed
  glow(pen, "0 0 0", 0.8, F64(bed.left + 10), F64(bed.top + 9), 24.0)
  for route in drawing.routes {
    at = pose_at(route, tonight).at
    glow(pen, "0 0 0", 1.0, at.x, at.y, 26.0)
  }

  go_over_chalk(pen, drawing, "#000c", 1.6)
  pen.global_composite_operation = :source_over
  go_over_chalk(pen, drawing, "rgb(150 190 255 / {0.2 * depth})", 2.8)
}

fn go_over_chalk(pen: Pen, drawing: Drawing, color: Str, thickness: F64) {
  pen.stroke_style = color
  pen.line_width = thickness
  for stroke in drawing.strokes {
    trace_marks(pen, stroke.marks)
    pen.stroke()
  }
}

// Six panes of moonlight swing across the floor through the night, and turn gold at sunrise.
fn paint_window_light(pen: Pen, minute: F64, daylight: F64) {
  pen.save()
  pen.transform(1, 0, 1.1 * minute / F64(dawn) - 0.55, 1, 80, 0)
  for x in [-21.0, 1.0] {
    for y in [22.0, 48.0, 74.0] {
      box(pen, "rgb(150 180 255 / {0.08 * (min(minute / 12.0, 1.0) - daylight)})", x, y, 20.0, 24.0)
      box(pen, "rgb(255 205 110 / {0.2 * daylight})", x, y, 20.0, 24.0)
    }
  }

  pen.restore()
  if daylight > 0.0 { glow(pen, "255 190 110", 0.45 * daylight, 90.0, 0.0, 170.0) }
}

fn paint_footprints(pen: Pen, route: Route, tonight: Playback) {
  steps = tonight.steps_on(route).whole
  size = F64(route.imp.breed.reach)
  stride = route.imp.breed.reach + 1
  for at in 0..steps by stride {
    (here, next) = (smoothed(route.cells, at), smoothed(route.cells, at + 1))
    side = if at / stride % 2 == 0 { 0.35 * size } else { -0.35 * size }
    color = "rgb({color_of(route.imp.breed)} / {max(0.8 - 0.01 * F64(steps - at), 0.3)})"
    (x, y) = (here.x + side * (next.y - here.y), here.y - side * (next.x - here.x))
    disc(pen, color, x, y, 0.2 + 0.12 * size)
  }
}

fn paint_snores(pen: Pen, bed: Area, minute: F64) {
  for offset in [0.0, 0.33, 0.66] {
    age = (minute / 60.0 + offset).floor_mod(1.0)
    (x, y) = (F64(bed.left + 15) + 9.0 * age, F64(bed.top + 3) - 11.0 * age)
    size = 0.8 + 1.8 * age
    outline(pen, "rgb(215 225 255 / {1.0 - age})", 0.3, "M{x} {y} h{size} l{-size} {size} h{size}")
  }
}
