// The round pieces. Each is painted about its middle.
import browser
import math { tau }
import random { Rng }
import ./pen { Pen, Point, disc, glow, outline, placed, ring, shape }

pub fn paint_barrel(pen: Pen, radius: F64) {
  lid = radius - 1.4
  disc(pen, "#645e6b", 0.0, 0.0, radius)
  disc(pen, "#4a2e1a", 0.0, 0.0, radius - 0.6)
  disc(pen, "#8a5e34", 0.0, 0.0, lid)
  for seam in [-0.6, -0.2, 0.2, 0.6] {
    half = lid * (1.0 - seam * seam).sqrt()
    outline(pen, "#4a2e1a", 0.2, "M{seam * lid} {-half} V{half}")
  }

  disc(pen, "#3a2313", 0.4 * lid, -0.3 * lid, 0.65)
}

pub fn paint_cauldron(pen: Pen, radius: F64, edit rng: Rng) {
  disc(pen, "#514e5e", 0.0, 0.0, radius)
  disc(pen, "#1b1a24", 0.0, 0.0, radius - 1.2)
  disc(pen, "#6a3fa6", 0.0, 0.0, radius - 2.0)
  glow(pen, "200 140 255", 0.55, 0.0, 0.0, min(1.9 * radius, radius + 9.0))
  for _ in 0..9 {
    (x, y) = (radius * (rng.float() - 0.5), radius * (rng.float() - 0.5))
    ring(pen, "#ecd9ffb0", x, y, 0.3 + 0.8 * rng.float(), 0.2)
  }
}

pub fn paint_stool(pen: Pen, radius: F64) {
  disc(pen, "#603c22", 0.0, 0.0, radius)
  disc(pen, "#966a3c", 0.0, 0.0, radius - 0.5)
  for grain in [0.2, 0.42, 0.66] { ring(pen, "#00000026", 0.2, -0.1, grain * radius, 0.2) }
}

pub fn paint_pillar(pen: Pen, radius: F64) {
  disc(pen, "#575168", 0.0, 0.0, radius)
  for flute in 0..14 {
    angle = tau * F64(flute) / 14.0
    disc(pen, "#3d384c", 0.78 * radius * angle.cos(), 0.78 * radius * angle.sin(), 0.7)
  }

  disc(pen, "#777089", 0.0, 0.0, 0.74 * radius)
  disc(pen, "#888199", -0.3, -0.3, 0.55 * radius)
}

pub fn paint_fern(pen: Pen, radius: F64, edit rng: Rng) {
  disc(pen, "#a85c3a", 0.0, 0.0, radius)
  disc(pen, "#26170f", 0.0, 0.0, radius - 1.1)
  for frond in 0..22 {
    // Each frond is a golden angle round from the last, as they grow.
    length = radius * (0.98 - 0.025 * F64(frond))
    (middle, spread) = (0.55 * length, 0.32 * length)
    color = "hsl({125 + rng.below(30)} 36% {22 + frond}%)"
    placed(pen, Point(0.0, 0.0), 2.4 * F64(frond) + radius, () => {
      shape(pen, color, "M0 0 Q{middle} {spread} {length} 0 Q{middle} {-spread} 0 0")
      outline(pen, "#00000038", 0.12, "M0 0 H{length}")
    })
  }
}
