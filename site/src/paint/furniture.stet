// Furniture, as it's seen from above. Each piece fills its whole outline, since that's what the
// player has to join the chalk to.
import browser
import random { Rng }
import ../rules/plan { Kind, Piece }
import ./pen { Pen, Point, box, disc, glow, outline, oval, placed, shape }
import ./round_furniture { paint_barrel, paint_cauldron, paint_fern, paint_pillar, paint_stool }

pub fn paint_piece(pen: Pen, piece: Piece, edit rng: Rng) {
  (across, down) = (F64(piece.area.width), F64(piece.area.height))
  (left, top) = (F64(piece.area.left), F64(piece.area.top))
  corner = if piece.kind.is_round { across } else { 1.0 }
  box(pen, "#00000055", left + 0.2, top + 0.5, across + 0.3, down + 0.3, corner: corner)

  // Each is painted about its middle, lying from left to right, and reaches to `x` and `y`.
  (x, y) = (max(across, down) / 2.0, min(across, down) / 2.0)
  angle = if down > across { 90.0.to_radians() } else { 0.0 }
  placed(pen, Point(left + across / 2.0, top + down / 2.0), angle, () => {
    (least_x, least_y) = least_reach(piece.kind)
    scale = min(1.0, min(x / least_x, y / least_y))
    pen.scale(scale, scale)
    paint_kind(pen, piece.kind, x / scale, y / scale, edit rng)
  })
}

// How far a picture has to reach for all that's on it to fit. In a smaller piece, it's shrunk.
table least_reach(kind: Kind) -> (F64, F64) {
  :wardrobe => (13.0, 6.0)
  :desk     => (12.0, 6.0)
  :hearth   => (13.0, 6.0)
  else      => (4.0, 4.0)
}

fn paint_kind(pen: Pen, kind: Kind, x: F64, y: F64, edit rng: Rng) {
  match kind {
    :wardrobe => paint_wardrobe(pen, x, y)
    :bookcase => paint_bookcase(pen, x, y, edit rng)
    :chest => paint_chest(pen, x, y)
    :crate => paint_crate(pen, x, y)
    :desk => paint_desk(pen, x, y)
    :hearth => paint_hearth(pen, x, y, edit rng)
    :barrel => paint_barrel(pen, x)
    :cauldron => paint_cauldron(pen, x, edit rng)
    :stool => paint_stool(pen, x)
    :pillar => paint_pillar(pen, x)
    :fern => paint_fern(pen, x, edit rng)
  }
}

// A rectangle about the middle.
fn slab(pen: Pen, color: Str, x: F64, y: F64) {
  box(pen, color, -x, -y, 2.0 * x, 2.0 * y, corner: 0.5)
}

fn paint_wardrobe(pen: Pen, x: F64, y: F64) {
  slab(pen, "#7c4630", x, y)
  slab(pen, "#4a281c", x - 0.9, y - 0.9)
  slab(pen, "#663826", x - 1.3, y - 1.3)
  disc(pen, "#33505e", 7.0, 0.0, 4.2)
  disc(pen, "#4b7183", 6.9, -0.1, 3.6)
  outline(pen, "#e0c48a", 0.7, "M3 0 h8 M7 -4 v8")
  placed(pen, Point(-6.0, 0.0), 0.0, () => paint_sleeping_cat(pen))
}

fn paint_sleeping_cat(pen: Pen) {
  oval(pen, "#d08a45", 0.0, -0.3, 4.6, 3.6)
  outline(pen, "#a5622b", 0.55, "M-0.5 -3.6 l0.2 1.8 M1.5 -3.4 l-0.4 1.7 M3.3 -2.4 l-1.1 1.2")
  outline(pen, "#b9742f", 1.4, "M3.9 0.6 Q3.4 4.2 -1.4 3.7")
  shape(pen, "#e6a562", "M-4.9 0.2 l-0.2 -2.7 l2.2 1.4 l2.1 -1.3 v2.6 Z")
  oval(pen, "#e6a562", -2.8, 0.7, 2.3, 2.0)
  outline(pen, "#4a281c", 0.22, "M-4.2 0.6 q0.45 0.5 0.9 0 M-2.3 0.6 q0.45 0.5 0.9 0")
}

// A deep bookcase has several rows of books.
fn paint_bookcase(pen: Pen, x: F64, y: F64, edit rng: Rng) {
  shelves = (y / 4.0).floor().to_int_clamped(1, 99)
  half = y / F64(shelves)
  for shelf in 0..shelves {
    placed(
      pen,
      Point(0.0, F64(2 * shelf + 1) * half - y),
      0.0,
      () => paint_shelf(pen, x, half, edit rng),
    )
  }
}

fn paint_shelf(pen: Pen, x: F64, y: F64, edit rng: Rng) {
  bindings = ["#964242", "#3f6f68", "#b3873f", "#4c5a8f", "#6f4a75", "#b9a883"]
  slab(pen, "#74492c", x, y)
  slab(pen, "#26160f", x - 0.8, y - 0.8)
  var left = 1.1 - x
  while left < x - 2.0 {
    thickness = min(0.9 + 1.1 * rng.float(), x - 1.0 - left)
    depth = 2.0 * y - 2.2 - 1.7 * rng.float()
    box(pen, bindings[rng.below(bindings.size)], left, 1.0 - y, thickness, depth, corner: 0.2)
    box(pen, "#f1d79455", left, depth - y - 0.1, thickness, 0.3)
    left += thickness + 0.15
  }
}

fn paint_chest(pen: Pen, x: F64, y: F64) {
  slab(pen, "#56505c", x, y)
  slab(pen, "#83402f", x - 0.7, y - 0.7)
  slab(pen, "#ffffff14", x - 0.7, y / 3.0)
  for band in [-0.55 * x, 0.55 * x] {
    box(pen, "#56505c", band - 0.9, -y, 1.8, 2.0 * y)
    for rivet in [-0.6, 0.0, 0.6] { disc(pen, "#b5aebd", band, rivet * y, 0.3) }
  }

  box(pen, "#dcae4e", -1.3, y - 3.0, 2.6, 3.0, corner: 0.5)
  disc(pen, "#2a1810", 0.0, y - 1.6, 0.45)
}

fn paint_crate(pen: Pen, x: F64, y: F64) {
  slab(pen, "#94703f", x, y)
  slab(pen, "#634627", x - 1.3, y - 1.3)
  for seam in [-0.4, 0.0, 0.4] { box(pen, "#00000040", 1.3 - x, seam * y, 2.0 * x - 2.6, 0.2) }
  outline(pen, "#94703f", 1.4, "M{1.0 - x} {1.0 - y} L{x - 1.0} {y - 1.0}")
}

fn paint_desk(pen: Pen, x: F64, y: F64) {
  slab(pen, "#603c22", x, y)
  slab(pen, "#835631", x - 0.6, y - 0.6)
  for seam in [-0.33, 0.33] { box(pen, "#00000028", -x, seam * y, 2.0 * x, 0.2) }
  placed(pen, Point(-0.25 * x, 0.0), -0.14, () => paint_open_book(pen))
  disc(pen, "#1d1a2c", 0.6 * x, 2.2, 1.4)
  shape(pen, "#e9e2d2", "M{0.6 * x} 2.2 q-0.6 -5 3.4 -6.6 q0.2 3.8 -3.4 6.6")
}

fn paint_open_book(pen: Pen) {
  slab(pen, "#5a2530", 6.0, 4.2)
  slab(pen, "#dbc9a0", 5.5, 3.7)
  outline(pen, "#7a6548", 0.2, "M0 -3.6 v7.2 M1 -2.2 h3.4 M1 -0.8 h3.4 M1 0.6 h3.4 M1 2 h2")
  outline(pen, "#93363a", 0.3, "M-1.1 -0.8 A1.85 1.85 0 1 0 -1.1 0.8")
}

fn paint_hearth(pen: Pen, x: F64, y: F64, edit rng: Rng) {
  slab(pen, "#635a6c", x, y)
  box(pen, "#140c0e", 4.0 - x, -y, 2.0 * x - 8.0, 2.0 * y - 2.5, corner: 1.5)
  glow(pen, "255 120 40", 0.6, 0.0, -1.0, min(1.3 * x, 3.6 * y))
  for _ in 0..60 {
    ember = "hsl({8 + rng.below(36)} 100% {42 + rng.below(22)}%)"
    disc(pen, ember, x * (rng.float() - 0.5), y * (rng.float() - 0.7), 0.2 + 0.5 * rng.float())
  }

  outline(pen, "#35190f", 1.8, "M-7 -3.4 L6 0.8 M-6 1 L7 -3")
}
