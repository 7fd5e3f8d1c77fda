// Where the hand is.
import browser
import ../rules/grid { Cell }
import ../rules/imp { Breed }
import ./imps { color_of }
import ./pen { Pen, Point, middle_of, ring }

pub fn paint_cursor(pen: Pen, place: Cell, radius: Int) {
  Point { x, y } = middle_of(place)
  ring(pen, "#0008", x, y, F64(radius), 0.6)
  ring(pen, "#fff", x, y, F64(radius), 0.3)
}

// A ring that reaches as far as the imp is wide, to help in judging where to stop a stroke.
pub fn paint_gauge(pen: Pen, place: Cell, breed: Breed) {
  Point { x, y } = middle_of(place)
  ring(pen, "rgb({color_of(breed)} / 0.5)", x, y, F64(breed.width() + 1), 0.2)
}
