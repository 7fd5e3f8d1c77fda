import ./grid { Cell }
import ./trail { Trail }

type Move = dot | sweep | undo | redo | change_room | other_tab_draws_elsewhere
type Moves = List<Move> where it.size <= 10

// How many dots each version of a room's drawing has, and which of them is on the floor.
data Versions { dots: List<Int> = [0], at: Int = 0 }

fn Versions.add(edit self, dots: Int) {
  @dots = @dots[..@at + 1] + [dots]
  @at += 1
}

test "any run of moves in two rooms agrees with a list of versions for each" (moves: Moves) {
  set_time_limit(120s)
  var house = House(), ledger = Ledger(), visit = Visit(Ledger().floor_in(:garret))
  var here = Versions {}, there = Versions {}, elsewhere = Level.undercroft
  for move in [Move.dot, :change_room, :dot][..] + moves + [:change_room, :undo] {
    match move {
      :dot => {
        visit.draw(Trail.at(Cell(40, 40)))
        here.add(here.dots[here.at] + 1)
      }
      :sweep => {
        visit.sweep()
        if here.dots[here.at] > 0 { here.add(0) }
      }
      :undo => if visit.undo() { here.at -= 1 }
      :redo => if visit.redo() { here.at += 1 }
      :change_room => {
        entered = house.enter(elsewhere, ledger)
        (here, there, elsewhere) = (there, here, visit.floor.level)
        house.leave(replace(edit visit, entered))
      }
      :other_tab_draws_elsewhere => {
        var theirs = Visit(ledger.floor_in(elsewhere))
        theirs.draw(Trail.at(Cell(40, 50)))
        ledger.keep_floor(theirs.floor)
        there = Versions { dots: [there.dots[there.at] + 1] }
      }
    }

    ledger.keep_floor(visit.floor)
    expect visit.floor.level != elsewhere and visit.floor.drawing.strokes.size == here.dots[here.at]
    expect visit.history.can_undo() == (here.at > 0)
    expect visit.history.can_redo() == (here.at < here.dots.size - 1)
  }
}
