// The change to a layout that a gesture on the floor stands for.
import ./furnishing { Change, Shift, hole_nearest, piece_between }
import ./grid { Cell }
import ./imp { Breed, Imp }
import ./layout { Thing }
import ./plan { Kind, Plan, floor }

// Needle is too small to hit with a finger, so a press this near to an imp counts.
const hole_reach = 5

pub type Job = put_down(Kind) | add_hole(Breed) | move | remove

// The hand went down at `from`, and is now at `to`.
pub fn Job.change_in(self, plan: Plan, from: Cell, to: Cell) -> Change? {
  match self {
    :put_down(kind) => :put_down(piece_between(kind, from, to))
    :add_hole(breed) => :add_hole(Imp { breed, hole: hole_nearest(to) })
    :move => match try thing_at(plan, from) {
      :piece(piece) => :move_piece(piece, Shift(from, to))
      :bed(_) => :move_bed(Shift(from, to))
      :imp(_) => none
    }
    :remove => match try thing_at(plan, to) {
      :piece(piece) => :remove_piece(piece)
      :imp(imp) => :remove_hole(imp)
      :bed(_) => none
    }
  }
}

fn thing_at(plan: Plan, place: Cell) -> Thing? {
  if plan.furniture.first_where(piece => piece.has(place)) is some(found) { return :piece(found) }
  if plan.bed.has(place) { return :bed(plan.bed) }

  // The mousehole itself is in the wall, behind its imp.
  spot = if floor.has(place) { place } else { hole_nearest(place) }
  near = plan.imps.filter(imp => imp.hole.squared_distance_to(spot) <= hole_reach * hole_reach)
  :imp(
    try near.min_by(
      imp => (not imp.breed.covers(imp.hole, spot), imp.hole.squared_distance_to(spot))
    )
  )
}
