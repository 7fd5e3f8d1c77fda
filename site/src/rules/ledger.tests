import ../plans { bare_room }
import ./drawing { Drawing }
import ./samples { ledger_with_the_maze, maze, maze_room, room_with }

test "the Spare Room's best is kept by a worse night in its layout, and replaced by one in another" {
  var ledger = ledger_with_the_maze()
  ledger.keep_night(Floor(:spare, Drawing(room_with(maze_room.furniture.reversed()))))
  expect ledger.best_in(:spare) == 422
  ledger.keep_night(Floor(:spare, Drawing(bare_room)))
  expect ledger.best_in(:spare) is none
  ledger.keep_floor(Floor(:spare, Drawing(bare_room)))
  expect ledger.best_in(:spare) == 88
}

test "the Guest Room keeps its drawing and best for the same dare, and for no other" {
  (dare, before) = (Dare(maze()), ledger_with_the_maze())
  var ledger = copy before
  ledger.keep_dare(dare)
  played = Floor(:guest, maze(), dare: dare)
  ledger.keep_floor(played)
  ledger.keep_night(played)
  ledger.keep_dare(Dare { ..dare, layout: room_with(maze_room.furniture.reversed()) })
  expect ledger.entry_in(:guest) == played.entry() and ledger.best_in(:guest) == 422

  // A tab that's still playing the old dare can't save into the new one.
  ledger.keep_dare(Dare { ..dare, strokes: "{dare.strokes} 20,20," })
  ledger.keep_floor(played)
  ledger.keep_night(played)
  expect ledger.entry_in(:guest).strokes == "" and ledger.best_in(:guest) is none
  expect ledger.entry_in(:spare) == before.entry_in(:spare) and ledger.best_in(:spare) == 422
}
