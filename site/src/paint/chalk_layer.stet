// The canvas that lies between the scenery and the imps.
import ../rules/furnishing { Change }
import ../rules/grid { Area, Cell }
import ../rules/hint { Hint }
import ../rules/route { Route }
import ./chalk { paint_hint, paint_marks }
import ./change { paint_change }
import ./pen { Pen }
import ./routes { paint_lane }

// All that the canvas shows, from the bottom up. It's only painted again when this changes, so
// painting it mustn't read anything else.
pub data ChalkLayer { lanes: List<Route>, hints: List<Hint>, held: HeldChange?, lines: List<Line> }

pub data HeldChange { change: Change, bed: Area, is_refused: Bool }

pub data Line { marks: List<Cell>, rgb: Text }

pub fn Line.new(take marks: List<Cell>, rgb: Str) -> Line { Line { marks, rgb } }

pub fn paint_chalk_layer(pen: Pen, layer: ChalkLayer) {
  for route in layer.lanes { paint_lane(pen, route) }
  for hint in layer.hints { paint_hint(pen, hint) }
  if layer.held is some(held) { paint_change(pen, held.change, held.bed, held.is_refused) }
  for line in layer.lines { paint_marks(pen, line.marks, line.rgb) }
}
