// The room that's being played, and the drawing on its floor.
import ./level { Level, plan_of }
import ./rules/drawing { Drawing, Refusal }
import ./rules/grid { Cell }

pub var level = Level.garret
pub var drawing = Drawing(plan_of(:garret))

// Why the latest stroke was refused, if it was.
pub var refusal: Refusal? = none

pub fn enter(next: Level) {
  if next == @level { return }
  @level = next
  @drawing = Drawing(plan_of(next))
  @refusal = none
}

pub fn draw(trail: [Cell]) {
  match @drawing.trial(trail) {
    :allowed(next) => change_to(next)
    :refused(refusal) => @refusal = refusal
  }
}

fn change_to(take next: Drawing) {
  @drawing = next
  @refusal = none
}
