import ./rules/drawing { Drawing }
import ./rules/night { dawn, score }
import ./rules/plan { floor }

test "with no chalk down, the imps are on the bed before half the night has gone" {
  for level in Level.all { expect 0 < score(Drawing(plan_of(level)).routes) < dawn / 2 }
}

test "the furniture stands on the floor, clear of the bed and of each other" {
  for plan in Level.all.map(plan_of) {
    for piece in plan.furniture {
      expect not piece.kind.is_round or piece.area.width == piece.area.height
      for cell in piece.area.cells().filter(cell => piece.has(cell)) {
        expect floor.has(cell) and not plan.bed.has(cell)
        expect plan.furniture.count(other => other.has(cell)) == 1
      }
    }
  }
}

expect Level.glasshouse.next() == :study
  and Level.study.next() is none
  and Level.spare.next() is none
