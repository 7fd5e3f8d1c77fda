// Chalk on the floor.
import browser
import random
import ../rules/grid { Cell }
import ../rules/hint { Hint }
import ./pen { Pen, Point, middle_of }

pub const white = "244 240 228"
pub const gold = "255 190 60"
pub const red = "255 96 84"

// The grain comes from the stroke's first mark, so it doesn't shimmer as the stroke grows.
pub fn paint_marks(pen: Pen, marks: [Cell], rgb: Str) {
  first = marks.first() else return
  var rng = random.new(first.index())

  trace_marks(pen, marks)
  for (thickness, opacity) in [(3.0, 0.05), (1.8, 0.08), (0.9, 0.66)] {
    pen.line_width = thickness
    pen.stroke_style = "rgb({rgb} / {opacity})"
    pen.stroke()
  }

  pen.fill_style = "rgb({rgb} / 0.7)"
  for at in 0..marks.size {
    point = smoothed(marks, at)
    for _ in 0..9 {
      size = 0.1 + 0.2 * rng.float()
      pen.fill_rect(
        point.x - 0.1 + 0.3 * rng.normal(),
        point.y - 0.1 + 0.3 * rng.normal(),
        size,
        size,
      )
    }
  }
}

pub fn paint_hint(pen: Pen, hint: Hint) {
  paint_dashes(pen, hint.crossed, 0.35, 0.6)
  paint_dashes(pen, hint.marks, if hint.marks.size == 1 { 1.2 } else { 0.35 }, 1.0)
}

fn paint_dashes(pen: Pen, cells: [Cell], thickness: F64, strength: F64) {
  trace_marks(pen, cells)
  pen.line_width = 3
  pen.stroke_style = "rgb({gold} / {0.14 * strength})"
  pen.stroke()
  pen.line_width = thickness
  pen.stroke_style = "rgb({gold} / {0.75 * strength})"
  pen.set_line_dash([1.2, 1.4])
  pen.stroke()
  pen.set_line_dash(List<F64>())
}

pub fn trace_marks(pen: Pen, marks: [Cell]) {
  pen.begin_path()
  for at, mark in marks {
    point = smoothed(marks, at)

    // A stroke breaks off where it passes over furniture. The nudge lets a lone dot show.
    if at == 0 or not mark.is_next_to(marks[at - 1]) { pen.move_to(point.x - 0.01, point.y) }
    pen.line_to(point.x, point.y)
  }
}

// The middle of a cell, eased toward its neighbors along the line to hide the grid's stair steps.
pub fn smoothed(cells: [Cell], at: Int) -> Point {
  reach = min(2, min(at, cells.size - 1 - at))
  near = cells[at - reach..at + reach + 1]
  for i in 1..near.size {
    if not near[i].is_next_to(near[i - 1]) { return middle_of(cells[at]) }
  }

  // Easing would cut the tip off a line that doubles back.
  if near[0].is_within_a_step_of(near[near.size - 1]) { return middle_of(cells[at]) }

  count = F64(near.size)
  Point(F64(near.sum(cell => cell.x)) / count + 0.5, F64(near.sum(cell => cell.y)) / count + 0.5)
}
