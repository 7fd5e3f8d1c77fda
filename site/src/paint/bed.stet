// The bed, and the apprentice in it.
import browser
import ../rules/grid { Area }
import ./pen { Pen, Point, box, disc, outline, placed, shape }

pub type Mood = worried | happy | asleep | startled

// The bed is painted as if it were 20 cells by 28, and stretched to fit.
fn on_bed(pen: Pen, bed: Area, paint: fn()) {
  placed(pen, Point(F64(bed.left), F64(bed.top)), 0.0, () => {
    pen.scale(F64(bed.width) / 20.0, F64(bed.height) / 28.0)
    paint()
  })
}

pub fn paint_bed(pen: Pen, bed: Area) {
  on_bed(pen, bed, () => {
    box(pen, "#00000050", 0.3, 0.6, 20.3, 28.3, corner: 1.4)
    box(pen, "#7d5030", 0.0, 0.0, 20.0, 28.0, corner: 1.0)
    box(pen, "#d9ccb2", 1.2, 1.8, 17.6, 24.6, corner: 1.0)
    box(pen, "#00000022", 3.6, 3.4, 13.0, 7.2, corner: 2.4)
    box(pen, "#f8f0de", 3.5, 2.8, 13.0, 7.2, corner: 2.4)
    paint_head(pen)
    paint_quilt(pen)
    for x in [1.2, 18.8] {
      for y in [1.2, 26.8] {
        disc(pen, "#5b371f", x, y, 1.3)
        disc(pen, "#a87444", x - 0.15, y - 0.15, 0.85)
      }
    }
  })
}

fn paint_head(pen: Pen) {
  disc(pen, "#6e3f22", 10.0, 7.6, 3.7)
  disc(pen, "#efbd94", 10.0, 8.3, 3.2)
  shape(pen, "#4a5fb8", "M6.3 6.6 C6.5 1.5 13 0.6 16.4 5.2 C15 4.4 13.6 4.4 13.7 6.6 Z")
  outline(pen, "#dfe4ff", 1.0, "M6.6 6.7 Q10 5.3 13.4 6.7")
  disc(pen, "#f4c85e", 16.4, 5.5, 0.9)
}

fn paint_quilt(pen: Pen) {
  patches = ["#b04a4a", "#d9a04e", "#3f7c82", "#7a4f8e", "#c9774a"]
  for row in 0..4 {
    for column in 0..5 {
      (x, y) = (1.0 + 3.6 * F64(column), 12.8 + 3.4 * F64(row))
      box(pen, patches[(column + 2 * row) % patches.size], x, y, 3.6, 3.4)
      outline(pen, "#ffffff30", 0.12, "M{x + 0.5} {y + 0.5} h2.6 v2.4 h-2.6 Z")
    }
  }

  box(pen, "#ffffff1c", 6.0, 12.0, 8.0, 12.5, corner: 4.0)
  box(pen, "#f3e9d4", 0.9, 11.0, 18.2, 2.3, corner: 0.8)
  for x in [6.2, 13.8] { disc(pen, "#efbd94", x, 11.3, 0.95) }
}

pub fn paint_face(pen: Pen, bed: Area, mood: Mood) {
  ink = "#3a2016"
  on_bed(pen, bed, () => {
    for x in [8.8, 11.2] {
      if mood == :startled { disc(pen, "#fff", x, 8.1, 0.9) }
      if mood == :asleep {
        outline(pen, ink, 0.25, "M{x - 0.6} 8.1 q0.6 0.6 1.2 0")
      } else {
        disc(pen, ink, x, 8.1, 0.38)
      }
    }

    match mood {
      :worried => outline(pen, ink, 0.25, "M9.2 10 q0.8 -0.6 1.6 0")
      :happy | :asleep => outline(pen, ink, 0.25, "M9.1 9.5 q0.9 0.9 1.8 0")
      :startled => disc(pen, ink, 10.0, 9.9, 0.7)
    }
  })
}
