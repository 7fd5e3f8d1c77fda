// Rooms that are plain enough to work out by hand.
import codec
import json
import ../plans { bare_room }
import ./drawing { Drawing }
import ./grid { Area, Cell }
import ./imp { Imp }
import ./plan { Kind, Piece, Plan }
import ./route { Route }
import ./trail { trail_through }

pub const needle = Imp { breed: :needle, hole: Cell(10, 60) }
pub const lummox = Imp { breed: :lummox, hole: Cell(20, 60) }

pub const closet = Plan {
  bed: Area(100, 50, 10, 20),
  furniture: [Piece { kind: :wardrobe, area: Area(50, 4, 20, 26) }],
  imps: [needle, lummox],
  chalk: 1500,
}

pub fn routes_of(needle_length: Int, lummox_length: Int) -> List<Route> {
  [
    Route { imp: needle, cells: [], length: needle_length },
    Route { imp: lummox, cells: [], length: lummox_length },
  ]
}

pub fn piece(kind: Kind, left: Int, top: Int, width: u8, height: u8) -> Piece {
  Piece { kind, area: Area(left, top, width, height) }
}

pub fn room_with(furniture: List<Piece>) -> Plan { Plan { ..bare_room, furniture } }

pub const maze_room = room_with([
  piece(:wardrobe, 30, 4, 30, 14),
  piece(:chest, 108, 20, 22, 13),
  piece(:desk, 104, 88, 30, 16),
])

// This leaves 140.2 inches, and Grub is due at 7:02 am.
pub fn maze() -> Drawing {
  var drawing = Drawing(maze_room)
  drawing.draw(trail_through([Cell(56, 15), Cell(56, 80), Cell(106, 80), Cell(106, 90)]))
  drawing.draw(trail_through([Cell(126, 90), Cell(126, 30)]))
  drawing
}

pub const maze_strokes =
  "56,15,{"8".repeat(64)}9{"6".repeat(48)}9{"8".repeat(9)} 126,90,{"2".repeat(60)}"

// A well-formed dare, which needn't keep the rules.
pub fn dare_text(layout: Plan, strokes: Str) -> Text {
  codec.base64_url(json.object().put("layout", layout).put("strokes", strokes).finish())
}
