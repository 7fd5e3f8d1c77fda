// The imps. Each body is painted just as wide as the rules take it to be.
import browser
import ../rules/imp { Breed }
import ./pen { Pen, Point, disc, glow, outline, oval, placed, shape }

pub table color_of(breed: Breed) -> Str {
  :needle => "95 220 235"
  :grub   => "170 220 85"
  :lummox => "245 120 165"
}

const ink = "#1c0f1e"
const horn = "#fbe9c0"

// `heading` is the angle that it's going at, and `stride` is how far it is through its waddle.
pub data Pose { at: Point, heading: F64, stride: F64 }

pub fn paint_imp(pen: Pen, breed: Breed, pose: Pose) {
  glow(pen, color_of(breed), 0.4, pose.at.x, pose.at.y, F64(breed.reach) + 5.5)
  paint_body(pen, breed, pose, "rgb({color_of(breed)})")
}

// Daylight turns an imp to stone.
pub fn paint_statue(pen: Pen, breed: Breed, pose: Pose, opacity: F64) {
  pen.global_alpha = opacity
  paint_body(pen, breed, pose, "#a5a0a5")
  pen.global_alpha = 1
}

fn paint_body(pen: Pen, breed: Breed, pose: Pose, skin: Str) {
  radius = F64(breed.width()) / 2.0
  swing = pose.stride.sin()
  placed(pen, pose.at, 0.12 * swing, () => {
    pen.scale(radius, radius)
    placed(pen, Point(0.0, 0.0), pose.heading, () => paint_tail(pen, skin, radius, swing))
    for side in [-1.0, 1.0] {
      oval(pen, skin, 0.48 * side, 0.92 + 0.12 * side * swing, 0.3, 0.17)
      tip = "{0.8 * side} {-1.05 - 1.3 / radius}"
      shape(
        pen,
        horn,
        "M{0.25 * side} -0.8 Q{0.65 * side} -1.1 {tip} Q{1.05 * side} -0.9 {0.7 * side} -0.5",
      )
    }

    disc(pen, skin, 0.0, 0.0, 1.0)
    shape(pen, "#1c0f1e38", "M-1 0 A1 1 0 0 0 1 0 A1 0.72 0 0 1 -1 0")
    paint_face(pen, pose.heading)
  })
}

fn paint_tail(pen: Pen, skin: Str, radius: F64, swing: F64) {
  (x, y) = (-1.0 - 1.7 / radius, 0.3 * swing)
  outline(pen, skin, 0.14, "M-0.9 0 Q-1.3 {-y} {x} {y}")
  shape(pen, skin, "M{x + 0.05} {y - 0.25} l-0.42 0.25 l0.42 0.25")
}

fn paint_face(pen: Pen, heading: F64) {
  (x, y) = (0.13 * heading.cos(), 0.13 * heading.sin())
  pen.translate(x, y)
  for side in [-1.0, 1.0] {
    oval(pen, "#fffbe0", 0.35 * side, -0.16, 0.27, 0.3)
    disc(pen, ink, 0.35 * side + x, y - 0.16, 0.14)
    outline(pen, ink, 0.1, "M{0.1 * side} -0.34 L{0.6 * side} -0.54")
  }

  shape(pen, ink, "M-0.48 0.26 Q0 0.42 0.48 0.26 Q0 0.95 -0.48 0.26")
  shape(pen, horn, "M-0.32 0.31 l0.1 0.22 l0.1 -0.19 M0.32 0.31 l-0.1 0.22 l-0.1 -0.19")
}
