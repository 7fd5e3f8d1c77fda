// Why a change to the floor is refused.
import ./imp { Imp }
import ./layout { Flaw }
import ./stroke { Stroke }

// A rub is only ever refused for costing more chalk than is in hand.
pub type Refusal = stroke(StrokeRefusal) | rub | furnishing(FurnishingRefusal)

pub type StrokeRefusal = leaves_no_mark | too_little_chalk | seals_out(Imp) | blocks_hole(Imp)

// These are in the order that they're looked for. A Flaw is in the layout itself, whatever is
// drawn.
pub type FurnishingRefusal =
  | flawed(Flaw)
  | disturbs(List<Stroke>)
  | strokes_cost(Int)
  | seals_out(Imp)

pub fn StrokeRefusal.sealed_imp(self) -> Imp? {
  match self {
    :seals_out(imp) | :blocks_hole(imp) => imp
    :leaves_no_mark | :too_little_chalk => none
  }
}
