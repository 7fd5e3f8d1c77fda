// What goes on the canvases that change as the game is played.
import browser
import ./game
import ./hand
import ./hints
import ./paint/chalk { gold, red, white }
import ./paint/chalk_layer { ChalkLayer, HeldChange, Line }
import ./paint/cursor { paint_cursor, paint_gauge }
import ./paint/evening { paint_evening }
import ./paint/night { paint_night }
import ./paint/pen { Pen, clean_pen }
import ./rules/refusal { FurnishingRefusal }
import ./rules/thumb { thumb_reach }
import ./vigil

pub live chalk_layer = ChalkLayer {
  lanes: if vigil.phase == :evening { hand.preview.routes } else { [] },
  hints: if vigil.phase == :evening { hints.shown } else { [] },
  held: hand.change.map(change => HeldChange {
    change,
    bed: game.plan.bed,
    is_refused: hand.furnishing_refusal is not none,
  }),
  lines: chalk_lines(),
}

// The strokes are white, and any marks that are picked out are painted over them.
fn chalk_lines() -> List<Line> {
  var lines = hand.preview.strokes.map(stroke => Line(stroke.marks, white))

  // These stay red after a refusal, so that the player can find them with the rag.
  if latest_refusal() is some(:disturbs(strokes)) {
    for stroke in strokes { lines.push(Line(stroke.marks, red)) }
  }

  if hand.stroke_under_rag is some(stroke) { lines.push(Line(stroke.marks, gold)) }
  if hand.rub is some(rub) {
    lines.push(Line(rub.marks, if rub.is_affordable_in(game.drawing) { gold } else { red }))
  }

  if hand.sealed_imp is not none {
    lines.push(Line(game.drawing.stroke_along(hand.trail_if_lifted).marks, red))
  }

  lines
}

fn latest_refusal() -> FurnishingRefusal? {
  if hand.change is not none { return hand.furnishing_refusal }
  if game.visit.refusal is some(:furnishing(why)) { why } else { none }
}

pub fn animate(canvas: HTMLCanvasElement) {
  is_still = Window.matches_media("(prefers-reduced-motion: reduce)")
  loop {
    now = await Window.next_frame()
    pen = clean_pen(canvas) else return
    paint_frame(pen, if is_still { 0.0 } else { now / 1000.0 })
  }
}

// `seconds` only drives the fidgeting, so it can stand still for someone who'd rather it did.
fn paint_frame(pen: Pen, seconds: F64) {
  if vigil.phase != :evening { return paint_night(pen, vigil.tonight, vigil.ending) }

  paint_evening(pen, hand.preview, seconds)
  paint_hand(pen)
}

fn paint_hand(pen: Pen) {
  place = hand.place else return
  if hand.tool == :rag { return paint_cursor(pen, place, hand.rag_reach) }

  // A ring that's right on the thumb's reach would hide the one gold mark of a nick.
  if hand.tool == :thumb { return paint_cursor(pen, place, thumb_reach + 1) }
  paint_cursor(pen, place, 1)
  if hand.is_down
      and hand.job is none
      and game.drawing.room.plan.imps.max_by(imp => imp.breed.reach) is some(fattest) {
    paint_gauge(pen, place, fattest.breed)
  }
}
