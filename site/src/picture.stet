// What goes on the canvases that change as the game is played.
import browser
import ./game
import ./hand
import ./hints
import ./paint/chalk { paint_hint, paint_marks }
import ./paint/change { paint_change }
import ./paint/cursor { paint_cursor, paint_gauge }
import ./paint/evening { paint_evening }
import ./paint/night { paint_night }
import ./paint/pen { Pen, clean_pen }
import ./paint/routes { paint_lane }
import ./rules/refusal { FurnishingRefusal }
import ./rules/stroke { Stroke }
import ./rules/thumb { thumb_reach }
import ./vigil

// These stay red after a refusal, so that the player can find them with the rag.
pub live strokes_in_the_way: List<Stroke> = if latest_refusal() is some(:disturbs(strokes)) {
  strokes
} else {
  []
}

fn latest_refusal() -> FurnishingRefusal? {
  if hand.change is not none { return hand.furnishing_refusal }
  if game.visit.refusal is some(:furnishing(why)) { why } else { none }
}

pub fn paint_chalk(pen: Pen) {
  if vigil.phase == :evening {
    for route in hand.preview.routes { paint_lane(pen, route) }
    for hint in hints.shown { paint_hint(pen, hint) }
  }

  if hand.change is some(change) {
    paint_change(pen, change, game.plan.bed, hand.furnishing_refusal is not none)
  }

  for stroke in hand.preview.strokes { paint_marks(pen, stroke.marks, chalk.white) }
  for stroke in @strokes_in_the_way { paint_marks(pen, stroke.marks, chalk.red) }
  if hand.stroke_under_rag is some(stroke) { paint_marks(pen, stroke.marks, chalk.gold) }
  if hand.rub is some(rub) {
    paint_marks(
      pen,
      rub.marks,
      if rub.is_affordable_in(game.drawing) { chalk.gold } else { chalk.red },
    )
  }

  if hand.sealed_imp is not none {
    paint_marks(pen, game.drawing.stroke_along(hand.trail).marks, chalk.red)
  }
}

pub fn animate(canvas: HTMLCanvasElement) {
  is_still = Window.matches_media("(prefers-reduced-motion: reduce)")
  loop {
    now = await Window.next_frame()
    pen = clean_pen(canvas) else return
    paint_frame(pen, if is_still { 0.0 } else { now / 1000.0 })
  }
}

// `seconds` only drives the fidgeting, so it can stand still for someone who'd rather it did.
fn paint_frame(pen: Pen, seconds: F64) {
  if vigil.phase != :evening { return paint_night(pen, vigil.tonight, vigil.ending) }

  paint_evening(pen, hand.preview, seconds)
  paint_hand(pen)
}

fn paint_hand(pen: Pen) {
  place = hand.place else return
  if hand.tool == :rag { return paint_cursor(pen, place, hand.rag_reach) }

  // A ring that's right on the thumb's reach would hide the one gold mark of a nick.
  if hand.tool == :thumb { return paint_cursor(pen, place, thumb_reach + 1) }
  paint_cursor(pen, place, 1)
  if hand.is_down
      and hand.job is none
      and game.drawing.room.plan.imps.max_by(imp => imp.breed.reach) is some(fattest) {
    paint_gauge(pen, place, fattest.breed)
  }
}
