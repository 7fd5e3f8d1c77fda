// A drawing as text, for saving. Each stroke is where it starts and then a digit for each step,
// laid out as on a phone's keypad, so "40,60,669" goes right twice and then down to the right.
import ./drawing { Drawing }
import ./grid { Cell, Column, Row }
import ./plan { Plan }
import ./trail { Trail }

pub fn write_drawing(drawing: Drawing) -> Text {
  drawing.strokes.map(stroke => write_trail(stroke.trail.cells)).join(" ")
}

// The text may have been changed by anyone, so each stroke is drawn afresh under the rules. One
// that can't be read, or that's refused, is left out.
pub fn read_drawing(plan: Plan, text: Str) -> Drawing {
  var drawing = Drawing(plan)
  for word in text.words() {
    trail = read_trail(word) else continue
    drawing.draw(trail) catch _ { continue }
  }

  drawing
}

fn write_trail(trail: [Cell]) -> Text {
  var text = "{trail[0].x},{trail[0].y},"
  for at in 1..trail.size {
    text.add("{5 + (trail[at].x - trail[at - 1].x) + 3 * (trail[at].y - trail[at - 1].y)}")
  }

  text
}

fn read_trail(word: Str) -> Trail? {
  [x, y, steps] = word.split(',').list() else return none
  var cell = try cell_at(try x.to_int(), try y.to_int())
  var trail = Trail.at(cell)
  for step in steps.bytes {
    key = try "123456789".find(step)
    cell = try cell_at(cell.x + key % 3 - 1, cell.y + key / 3 - 1)
    trail.step_to(cell)
  }

  trail
}

fn cell_at(x: Int, y: Int) -> Cell? { Cell(try Column.of(x), try Row.of(y)) }
