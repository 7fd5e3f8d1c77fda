// A furnishing that's being held, which is ringed in gold, or in red if it would be refused.
import browser
import math { tau }
import random
import ../rules/furnishing { Change, Shift }
import ../rules/grid { Area }
import ../rules/layout { Thing, min_side }
import ./bed { paint_bed }
import ./chalk { gold, red }
import ./furniture { paint_piece }
import ./pen { Pen, Point, middle_of, placed }

pub fn paint_change(pen: Pen, change: Change, bed: Area, is_refused: Bool) {
  still = Shift { across: 0, down: 0 }
  (thing, shift) = match change {
    :put_down(piece) | :remove_piece(piece) => (Thing.piece(piece), still)
    :move_piece(piece, moved) => (Thing.piece(piece), moved)
    :move_bed(moved) => (Thing.bed(bed), moved)
    :add_hole(imp) | :remove_hole(imp) => (Thing.imp(imp), still)
    :set_chalk(_) => return
  }

  placed(pen, Point(F64(shift.across), F64(shift.down)), 0.0, () => {
    paint_thing(pen, thing)
    trace_thing(pen, thing)
    pen.fill_style = if is_refused { "rgb({red} / 0.4)" } else { "rgb({gold} / 0.12)" }
    pen.fill()
    pen.stroke_style = "rgb({if is_refused { red } else { gold }})"
    pen.line_width = 0.5
    pen.stroke()
  })
}

fn paint_thing(pen: Pen, thing: Thing) {
  var rng = random.new(0)
  match thing {
    :piece(piece) if min(piece.area.width, piece.area.height) >= min_side =>
      paint_piece(pen, piece, edit rng)
    :bed(area) => paint_bed(pen, area)
    else => {}
  }
}

fn trace_thing(pen: Pen, thing: Thing) {
  pen.begin_path()
  match thing {
    :piece(piece) =>
      trace_area(pen, piece.area, if piece.kind.is_round { F64(piece.area.width) } else { 0.5 })
    :bed(area) => trace_area(pen, area, 1.0)
    :imp(imp) => {
      Point { x, y } = middle_of(imp.hole)
      pen.arc(x, y, F64(imp.breed.reach + 1), 0, tau)
    }
  }
}

fn trace_area(pen: Pen, area: Area, corner: F64) {
  pen.round_rect(F64(area.left), F64(area.top), F64(area.width), F64(area.height), corner)
}
