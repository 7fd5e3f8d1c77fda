// Rooms, drawings and saves that the tests share, which are plain enough to work out by hand.
import codec
import json
import ../level { Level }
import ../plans { bare_room }
import ./drawing { Drawing }
import ./floor { Floor }
import ./grid { Area, Cell }
import ./imp { Imp }
import ./ledger { Ledger }
import ./notation { write_drawing }
import ./plan { Kind, Piece, Plan }
import ./route { Route }
import ./trail { Trail, trail_through }

pub const needle = Imp { breed: :needle, hole: Cell(10, 60) }
pub const lummox = Imp { breed: :lummox, hole: Cell(20, 60) }

pub const closet = Plan {
  bed: Area(100, 50, 10, 20),
  furniture: [Piece { kind: :wardrobe, area: Area(50, 4, 20, 26) }],
  imps: [needle, lummox],
  chalk: 1500,
}

// Adds a stroke, and fails the test if it's refused or cut short.
pub fn draw_whole(edit drawing: Drawing, trail: Trail) {
  :allowed(next) = drawing.try_stroke(trail) else panic("the stroke was refused")
  if next.strokes.last()?.trail != trail { panic("the stroke was cut short") }
  drawing = next
}

pub fn routes_of(needle_length: Int, lummox_length: Int) -> List<Route> {
  [
    Route { imp: needle, cells: [], length: needle_length },
    Route { imp: lummox, cells: [], length: lummox_length },
  ]
}

pub fn piece(kind: Kind, left: Int, top: Int, width: u8, height: u8) -> Piece {
  Piece { kind, area: Area(left, top, width, height) }
}

pub fn room_with(furniture: List<Piece>) -> Plan { Plan { ..bare_room, furniture } }

pub const maze_room = room_with([
  piece(:wardrobe, 30, 4, 30, 14),
  piece(:chest, 108, 20, 22, 13),
  piece(:desk, 104, 88, 30, 16),
])

// The corners of two strokes that last until dawn, in the Garret or in `maze_room`. Grub has to go
// under the first and the desk, over the top of the second, and back down.
pub const maze_walls: List<List<(Int, Int)>> = [
  [(56, 15), (56, 80), (106, 80), (106, 90)],
  [(126, 90), (126, 30)],
]

// This leaves 140.2 inches, and Grub is due at 7:02 am.
pub fn maze() -> Drawing {
  var drawing = Drawing(maze_room)
  for wall in maze_walls {
    draw_whole(edit drawing, trail_through(wall.map(((x, y)) => Cell(x, y))))
  }

  drawing
}

pub const maze_strokes = write_drawing(maze())

// A well-formed dare, which needn't keep the rules.
pub fn dare_text(layout: Plan, strokes: Str) -> Text {
  codec.base64_url(json.object().put("layout", layout).put("strokes", strokes).finish())
}

// Each room comes with its drawing and its best.
pub fn ledger_of(level: Level, rooms: [(Level, Text, u16)]) -> Ledger {
  Ledger.from_parts(
    level,
    Map.of(rooms, ((room, drawing, _)) => (room, drawing)),
    Map.of(rooms, ((room, _, best)) => (room, Int(best))),
  )
}

pub fn ledger_with_the_maze() -> Ledger {
  var ledger = ledger_of(:spare, [(:library, "60,76,", 400)])
  ledger.keep_floor(Floor(:spare, maze()))
  ledger.keep_night(Floor(:spare, maze()))
  ledger
}
