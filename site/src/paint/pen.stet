// Short ways to paint common shapes. Every picture is measured in cells.
import browser
import math { tau }
import ../rules/grid { Cell, columns, rows }

pub type Pen = CanvasRenderingContext2D

pub data Point { x: F64, y: F64 }

pub fn Point.new(x: F64, y: F64) -> Point { Point { x, y } }

pub fn middle_of(cell: Cell) -> Point { Point(F64(cell.x) + 0.5, F64(cell.y) + 0.5) }

// Wipes a canvas, and gives a pen for which it's as wide as the room.
pub fn clean_pen(canvas: HTMLCanvasElement) -> Pen? {
  pen = try canvas.get_context("2d")
  scale = F64(canvas.width) / F64(columns)
  pen.set_transform(scale, 0, 0, scale, 0, 0)
  pen.clear_rect(0, 0, columns, rows)
  pen.line_cap = :round
  pen.line_join = :round
  pen
}

// Paints with the origin moved and turned, and then puts the pen back as it was.
pub fn placed(pen: Pen, origin: Point, angle: F64, paint: fn()) {
  pen.save()
  pen.translate(origin.x, origin.y)
  pen.rotate(angle)
  paint()
  pen.restore()
}

pub fn box(pen: Pen, color: Str, x: F64, y: F64, width: F64, height: F64, corner: F64 = 0.0) {
  pen.fill_style = color
  pen.begin_path()
  pen.round_rect(x, y, width, height, corner)
  pen.fill()
}

pub fn oval(pen: Pen, color: Str, x: F64, y: F64, across: F64, down: F64) {
  pen.fill_style = color
  pen.begin_path()
  pen.ellipse(x, y, across, down, 0, 0, tau)
  pen.fill()
}

pub fn disc(pen: Pen, color: Str, x: F64, y: F64, radius: F64) {
  oval(pen, color, x, y, radius, radius)
}

pub fn ring(pen: Pen, color: Str, x: F64, y: F64, radius: F64, thickness: F64) {
  pen.stroke_style = color
  pen.line_width = thickness
  pen.begin_path()
  pen.arc(x, y, radius, 0, tau)
  pen.stroke()
}

// `path` is written as it is in SVG.
pub fn shape(pen: Pen, color: Str, path: Str) {
  pen.fill_style = color
  pen.fill(Path2D(path), :nonzero)
}

pub fn outline(pen: Pen, color: Str, thickness: F64, path: Str) {
  pen.stroke_style = color
  pen.line_width = thickness
  pen.stroke(Path2D(path))
}

// A pool of light that fades to nothing. `rgb` is like "255 200 120".
pub fn glow(pen: Pen, rgb: Str, strength: F64, x: F64, y: F64, radius: F64) {
  light = pen.create_radial_gradient(x, y, 0, x, y, radius)
  light.add_color_stop(0, "rgb({rgb} / {strength})")
  light.add_color_stop(0.45, "rgb({rgb} / {strength * 0.35})")
  light.add_color_stop(1, "rgb({rgb} / 0)")
  pen.fill_style = light
  pen.fill_rect(x - radius, y - radius, 2.0 * radius, 2.0 * radius)
}
