// The parts of a room that only move when it's furnished.
import browser
import math { pi }
import random
import ../level { Level }
import ../rules/grid { Cell, columns, rows }
import ../rules/plan { Plan, wall }
import ./bed { paint_bed }
import ./furniture { paint_piece }
import ./pen { Pen, Point, box, disc, glow, middle_of, outline, placed, shape }

const width = F64(columns)
const height = F64(rows)
const thickness = F64(wall)

pub fn paint_scenery(pen: Pen, level: Level, plan: Plan) {
  var rng = random.new(level.hue)
  box(pen, "#120c10", 0.0, 0.0, width, height)
  match level.flooring {
    :boards => paint_boards(pen, level.hue, edit rng)
    :flagstones => paint_flagstones(pen, level.hue, edit rng)
  }

  glow(pen, "255 185 105", 0.2, F64(plan.bed.left + 10), F64(plan.bed.top + 10), 85.0)
  for piece in plan.furniture {
    // Where furniture comes and goes, one piece mustn't reshuffle the others' books, or the walls.
    var own = copy rng
    paint_piece(pen, piece, edit own)
    if level.is_lesson() { rng = copy own }
  }

  paint_bed(pen, plan.bed)
  paint_walls(pen, edit rng)
  for imp in plan.imps { paint_mousehole(pen, imp.hole) }
}

fn paint_boards(pen: Pen, hue: Int, edit rng: random.Rng) {
  for top in wall..rows by 7 {
    y = F64(top)
    var x = -40.0 * rng.float()
    while x < width {
      length = 38.0 + 30.0 * rng.float()
      box(pen, "hsl({hue} 20% {14.0 + 3.5 * rng.float()}%)", x, y, length - 0.25, 6.75)
      for _ in 0..5 {
        start = "M{x + 12.0 * rng.float()} {y + 1.0 + 5.0 * rng.float()}"
        outline(pen, "#00000020", 0.12, "{start} q8 {rng.float() - 0.5} {length - 14.0} 0")
      }

      for down in [1.5, 5.2] { disc(pen, "#00000050", x + 1.2, y + down, 0.22) }
      x += length
    }
  }
}

fn paint_flagstones(pen: Pen, hue: Int, edit rng: random.Rng) {
  for top in wall..rows by 14 {
    y = F64(top)
    var x = -12.0 * rng.float()
    while x < width {
      length = 13.0 + 10.0 * rng.float()
      box(pen, "hsl({hue} 13% {15.0 + 3.5 * rng.float()}%)", x, y, length - 0.3, 13.7, corner: 0.9)
      for _ in 0..14 {
        disc(pen, "#00000016", x + length * rng.float(), y + 13.0 * rng.float(), 0.7 * rng.float())
      }

      x += length
    }
  }
}

fn paint_walls(pen: Pen, edit rng: random.Rng) {
  edge = "M0 0 H{width} V{height} H0 Z"
  for spread in [2.0, 4.0, 6.0, 9.0] { outline(pen, "#00000018", 2.0 * thickness + spread, edge) }
  outline(pen, "#1b1723", 2.0 * thickness, edge)
  for y in [0.0, height - thickness] {
    for x in 0..columns by 8 { paint_stone(pen, F64(x), y, 8.0, thickness, rng.float()) }
  }

  for x in [0.0, width - thickness] {
    for y in wall..rows - wall by 8 { paint_stone(pen, x, F64(y), thickness, 8.0, rng.float()) }
  }
}

fn paint_stone(pen: Pen, x: F64, y: F64, across: F64, down: F64, shade: F64) {
  color = "hsl(258 11% {26.0 + 8.0 * shade}%)"
  box(pen, color, x + 0.15, y + 0.15, across - 0.3, down - 0.3, corner: 0.6)
}

// The hole is an arch in whichever wall is nearest to where its imp starts.
fn paint_mousehole(pen: Pen, start: Cell) {
  Point { x, y } = middle_of(start)
  edge = start.nearest_edge()
  sill = match edge {
    :top => Point(x, thickness)
    :right => Point(width - thickness, y)
    :bottom => Point(x, height - thickness)
    :left => Point(thickness, y)
  }

  placed(pen, sill, F64(Int(edge)) * pi / 2.0, () => {
    shape(pen, "#6b6078", "M-4.4 0 C-4.4 -5 4.4 -5 4.4 0 Z")
    shape(pen, "#060309", "M-3.7 0.1 C-3.7 -4.1 3.7 -4.1 3.7 0.1 Z")
  })
}
