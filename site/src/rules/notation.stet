// A drawing as text, for saving. Each stroke is where it starts and then a digit for each step,
// laid out as on a phone's keypad, so "40,60,669" goes right twice and then down to the right.
import ./drawing { Drawing, drawing_with, strokes_settle_the_rest }
import ./grid { Cell, Column, Row }
import ./plan { Plan }
import ./stroke { Stroke }
import ./trail { Trail }

spec fn key_for(from: Cell, to: Cell) -> u8 {
  u8.wrap(Int('5') + (to.x - from.x) + 3 * (to.y - from.y))
}

spec fn keys_for(trail: [Cell]) -> [u8] {
  claim result.size == max(trail.size - 1, 0)
  claim every i, key in result { key == key_for(trail[i], trail[i + 1]) }

  last = trail.size - 1
  if last < 1 {
    []
  } else {
    keys_for(trail[..last]) + [key_for(trail[last - 1], trail[last])]
  }
}

spec fn word_for(trail: [Cell]) -> [u8] {
  start = trail.first() else return []
  signed_decimal(start.x) + "," + signed_decimal(start.y) + "," + keys_for(trail)
}

// The text has a word for each of the drawing's strokes, in order, and no others.
pub spec fn spells(text: [u8], drawing: Drawing) -> Bool {
  text.word_list() == drawing.strokes.map(stroke => word_for(stroke.trail.cells))
}

pub fn write_drawing(drawing: Drawing) -> Text {
  claim spells(result, drawing)

  drawing.strokes.map(stroke => write_trail(stroke.trail)).join(" ")
}

// The text may have been changed by anyone, so each stroke is drawn afresh under the rules. One
// that can't be read, can't be paid for in full or is refused is left out.
pub fn read_drawing(plan: Plan, text: Str) -> Drawing {
  claim result.room.plan == plan
  claim every saved: Drawing {
    if saved.room.plan == plan and spells(text, saved) { result.strokes == saved.strokes }
  }

  // This takes one search, where 200 dots that are drawn one by one take over a second.
  if read_whole_drawing(plan, text) is some(whole) { return whole }

  var drawing = Drawing(plan)
  for word in text.words().list() {
    trail = read_trail(word) else continue
    if Stroke(plan, trail).cost > drawing.chalk_left { continue }
    if drawing.try_stroke(trail) is :allowed(next) { drawing = next }
  }

  drawing
}

// This is none unless every stroke can be read, and is allowed.
pub fn read_whole_drawing(plan: Plan, text: Str) -> Drawing? {
  claim if result is some(drawing) {
    drawing.room.plan == plan and drawing.strokes.size == text.word_list().size
  }

  claim every saved: Drawing {
    if saved.room.plan == plan and spells(text, saved) {
      result is some(drawing) and drawing.strokes == saved.strokes
    }
  }

  var strokes = List<Stroke>()
  for done, word in text.words().list() {
    invariant every saved: Drawing {
      if saved.room.plan == plan and spells(text, saved) { strokes == saved.strokes[..done] }
    }

    stroke = Stroke(plan, try read_trail(word))
    if stroke.marks.is_empty() { return none }
    strokes.push(stroke)
  }

  if drawing_with(plan, strokes) is :drawn(drawing) { drawing } else { none }
}

pub fn without_garbled_strokes(text: Str) -> Text {
  text.words().list().filter(word => read_trail(word) is not none).join(" ")
}

// A reload, or a visit to another room, costs the player no stroke, no chalk and no time.
pub proof fn reads_back_as_saved(drawing: Drawing) {
  claim if read_drawing(drawing.room.plan, write_drawing(drawing)) returns again {
    again.strokes == drawing.strokes
      and again.chalk_left == drawing.chalk_left
      and (every i, route in drawing.routes { again.routes[i].length == route.length })
  }

  if read_drawing(drawing.room.plan, write_drawing(drawing)) returns again {
    strokes_settle_the_rest(drawing, again)
  }
}

fn write_trail(trail: Trail) -> Text {
  claim result == word_for(trail.cells)

  cells = trail.cells
  var text = "{cells[0].x},{cells[0].y},"
  for at in 1..cells.size {
    text.add("{5 + (cells[at].x - cells[at - 1].x) + 3 * (cells[at].y - cells[at - 1].y)}")
  }

  text
}

fn read_trail(word: Str) -> Trail? {
  claim every saved: Trail {
    if not saved.cells.is_empty() and word == word_for(saved.cells) { result == saved }
  }

  prove every saved: Trail {
    if not saved.cells.is_empty() and word == word_for(saved.cells) {
      word.parts(',') == [
        signed_decimal(saved.cells[0].x),
        signed_decimal(saved.cells[0].y),
        keys_for(saved.cells),
      ]
    }
  } by {
    has_three_parts(saved)
  }

  [x, y, steps] = word.split(',').list() else return none
  var cell = try cell_at(try x.to_int(), try y.to_int())
  var trail = Trail.at(cell)
  for done, step in steps.bytes {
    invariant trail.cells.last() == cell
    invariant every saved: Trail {
      if not saved.cells.is_empty() and word == word_for(saved.cells) {
        trail.cells == saved.cells[..done + 1]
      }
    }

    key = try "123456789".find(step)
    cell = try cell_at(cell.x + key % 3 - 1, cell.y + key / 3 - 1)
    trail.step_to(cell)
  }

  trail
}

fn cell_at(x: Int, y: Int) -> Cell? { Cell(try Column.of(x), try Row.of(y)) }

proof fn has_three_parts(trail: Trail) {
  require not trail.cells.is_empty()
  claim every key in keys_for(trail.cells) { key is '1'..='9' }
  claim word_for(trail.cells).parts(',')
    == [signed_decimal(trail.cells[0].x), signed_decimal(trail.cells[0].y), keys_for(trail.cells)]
}
