// What the thumb takes from a stroke, and what it leaves.
import ./drawing { Drawing, marks_in }
import ./grid { Cell, step_length }
import ./plan { Plan }
import ./stroke { Stroke, cost_of, crumb, marks_of }

pub const thumb_reach = 4

// `marks` go from the stroke at `index`. The refund is below 0 if the rub costs chalk.
pub data Rub { index: Int, marks: List<Cell>, leftovers: List<Stroke>, refund: Int }

// What the thumb would do if it were lifted here. This is none if no mark is in its reach.
pub fn rub_at(drawing: Drawing, hand: Cell) -> Rub? {
  claim result?.index == drawing.stroke_near(hand, 4)
  claim if result is some(rub) {
    stroke = drawing.strokes[rub.index]
    gone = length_gone(drawing.room.plan, stroke.trail.cells, hand)
    rub.marks == stroke.marks.filter(mark => is_under_thumb(mark, hand))
      and marks_in(rub.leftovers) == stroke.marks.filter(mark => not is_under_thumb(mark, hand))
      and rub.refund == gone - crumb * (rub.leftovers.size - 1)
  }

  index = try drawing.stroke_near(hand, thumb_reach)
  stroke = drawing.strokes[index]
  leftovers = leftovers_of(drawing.room.plan, stroke, hand)

  // Each leftover pays its own crumb, since the rag gives one back for each.
  refund = stroke.cost - leftovers.sum(leftover => leftover.cost)
  Rub { index, marks: stroke.marks.filter(mark => is_under_thumb(mark, hand)), leftovers, refund }
}

pub fn Rub.is_affordable_in(self, drawing: Drawing) -> Bool { drawing.chalk_left + @refund >= 0 }

fn is_under_thumb(mark: Cell, hand: Cell) -> Bool {
  claim result == (mark.squared_distance_to(hand) <= 4 * 4)

  mark.squared_distance_to(hand) <= thumb_reach * thumb_reach
}

// The line goes right up to the chalk that stays. So a step onto bare floor goes if the mark that
// it makes does, or the mark before that.
spec fn length_gone(plan: Plan, trail: [Cell], hand: Cell) -> Int {
  last = trail.size - 1
  if last < 1 { return 0 }
  before = marks_of(plan, trail[..last]).last() else trail[last]
  is_gone = plan.is_bare(trail[last])
    and (is_under_thumb(trail[last], hand) or is_under_thumb(before, hand))
  step = if is_gone { step_length(trail[last - 1], trail[last]) } else { 0 }
  length_gone(plan, trail[..last], hand) + step
}

// The strokes that stay, in the order that they were drawn.
fn leftovers_of(plan: Plan, stroke: Stroke, hand: Cell) -> List<Stroke> {
  proved require stroke.is_made_in(plan) and not stroke.marks.is_empty()
  claim marks_in(result) == stroke.marks.filter(mark => not is_under_thumb(mark, hand))
  claim every leftover in result { leftover.is_made_in(plan) and not leftover.marks.is_empty() }
  claim result.sum(leftover => leftover.cost)
    == stroke.cost - length_gone(plan, stroke.trail.cells, hand) + crumb * (result.size - 1)

  trail = stroke.trail
  var leftovers = List<Stroke>(), is_cut = false

  // The stretch of the trail that stays since the last cut, which is empty until it has a mark.
  var from = 0, to = 0
  for at, cell in trail.cells {
    spec passed = trail.cells[..at]
    spec stretch = trail.cells[from..to]
    spec gone = length_gone(plan, passed, hand)

    invariant 0 <= from <= to <= at
    invariant every leftover in leftovers {
      leftover.is_made_in(plan) and not leftover.marks.is_empty()
    }

    invariant marks_in(leftovers) + marks_of(plan, stretch)
      == marks_of(plan, passed).filter(mark => not is_under_thumb(mark, hand))

    invariant if not is_cut { from == 0 and leftovers.is_empty() and gone == 0 }
    invariant match marks_of(plan, passed).last() {
      some(mark) => if is_under_thumb(mark, hand) { is_cut and from == to } else { from < to }
      none => not is_cut and to == 0
    }

    // Whatever has been passed since the stretch's last mark was furniture.
    invariant if from < to {
      not marks_of(plan, stretch).is_empty()
        and marks_of(plan, trail.cells[from..at]) == marks_of(plan, stretch)
        and cost_of(plan, trail.cells[from..at]) == cost_of(plan, stretch)
    }

    // All of the line so far is in a leftover, in the stretch, or gone.
    invariant if at > 0 {
      in_stretch = if from < to { cost_of(plan, stretch) - crumb } else { 0 }
      in_leftovers = leftovers.sum(leftover => leftover.cost) - crumb * leftovers.size
      cost_of(plan, passed) - crumb == in_leftovers + in_stretch + gone
    }

    if not plan.is_bare(cell) { continue }
    if is_under_thumb(cell, hand) {
      if from < to { leftovers.push(Stroke(plan, trail.between(from, to))) }
      (from, is_cut) = (to, true)
    } else {
      if is_cut and from == to { from = at }
      to = at + 1
    }
  }

  if from < to {
    leftovers.push(Stroke(plan, trail.between(from, trail.cells.size)))
  }

  leftovers
}
