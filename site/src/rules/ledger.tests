import sim
import ../plans { bare_room }
import ./drawing { Drawing }
import ./samples { maze, maze_room, piece, room_with }

// Each of these is JSON, but isn't a room, a drawing or a best.
const junk: List<Text> = [
  "null",
  "true",
  "-1",
  "0.5",
  "1e999",
  "[]",
  `["garret"]`,
  `["attic",7]`,
  `["attic","40,40,"]`,
  `["garret",7,7]`,
  `["\ud800"]`,
  `{"twice":1,"twice":2}`,
  "[".repeat(300) + "]".repeat(300),
]

fn ledger_of(level: Level, rooms: [(Level, Text, u16)]) -> Ledger {
  Ledger {
    level,
    drawings: Map.of(rooms, ((room, drawing, _)) => (room, drawing)),
    best_arrivals: Map.of(rooms, ((room, _, best)) => (room, Int(best))),
  }
}

// The entries as a JSON list. Round each one is the junk, by itself and as every room's value.
fn littered<T: Json>(entries: Map<Level, T>, bad: Str) -> Text {
  litter = "{bad},{Level.all.map(level => "[{json.encode(level)},{bad}]").join(",")}"
  kept = entries.map((level, value) => ",[{json.encode(level)},{json.encode(value)}],{litter}")
  "[{litter}{kept.join("")}]"
}

test "a ledger reads back as it was saved" (level: Level, rooms: List<(Level, Text, u16)>) {
  ledger = ledger_of(level, rooms)
  expect read_ledger(json.encode(ledger)) == ledger
}

test "no bad entry costs a good one anything" (level: Level, rooms: List<(Level, Text, u16)>) {
  ledger = ledger_of(level, rooms)
  bad = junk[Sim.below(junk.size)]
  text = json.object()
    .put("level", level)
    .raw("drawings", littered(ledger.drawings, bad))
    .raw("best_arrivals", littered(ledger.best_arrivals, bad))
    .finish()
  expect read_ledger(text) == ledger
}

test "a whole part that can't be read costs the other parts nothing" {
  ledger = ledger_of(:study, [(:library, "60,76,", 0)])
  (part, expected) = each(
    (`"study"`, Ledger { ..ledger, level: :garret }),
    (`[["library","60,76,"]]`, Ledger { ..ledger, drawings: Map() }),
    (`[["library",0]]`, Ledger { ..ledger, best_arrivals: Map() }),
  )

  for bad in junk + [`"attic"`] {
    expect read_ledger(json.encode(ledger).replace(part, bad)) == expected
  }
}

expect read_ledger(each("", "nonsense", `{"level":"study"`)) is none

test "a best below 0 is passed over, even if nothing else is wrong" {
  ledger = read_ledger(`{"best_arrivals":[["garret",-1],["study",0]]}`) else panic("unread")
  expect ledger.best_in(:garret) is none and ledger.best_in(:study) == 0
}

fn ledger_with_the_maze() -> Ledger {
  var ledger = ledger_of(:spare, [(:library, "60,76,", 400)])
  ledger.keep_floor(Floor(:spare, maze()))
  ledger.keep_night(Floor(:spare, maze()))
  ledger
}

test "the Spare Room's layout, drawing and best read back" {
  ledger = read_ledger(json.encode(ledger_with_the_maze())) else panic("unread")
  expect ledger == ledger_with_the_maze() and ledger.best_in(:spare) == 422
  expect ledger.floor_in(:spare).drawing.routes == maze().routes
}

test "a bad layout is passed over with its drawing, and costs no other room anything" {
  walled = room_with([piece(:bookcase, 40, 4, 8, 60), piece(:bookcase, 40, 64, 8, 48)])
  lawless = [
    walled,
    room_with([piece(:crate, 70, 50, 8, 8)]),
    Plan { ..maze_room, imps: [] },
    Plan { ..maze_room, chalk: 1790 },
    room_with(maze_room.furniture + [piece(:crate, 134, 90, 22, 10)]),
  ]
  saved = ledger_with_the_maze()
  for bad in junk + lawless.map(plan => json.encode(plan)) {
    ledger =
      read_ledger(json.encode(saved).replace(json.encode(maze_room), bad)) else panic("unread")
    expect ledger.entry_in(:spare) == Ledger().entry_in(:spare) and ledger.best_in(:spare) is none
    expect ledger.text_in(:library) == "60,76," and ledger.best_in(:library) == 400
  }
}

test "a garbled stroke costs the Spare Room neither its layout nor its other strokes" {
  text = json.encode(ledger_with_the_maze()).replace(" 126,90,", " nonsense 126,90,")
  ledger = read_ledger(text) else panic("unread")
  expect ledger.floor_in(:spare).entry() == Floor(:spare, maze()).entry()
}

test "the Spare Room's best is kept by a worse night in its layout, and replaced by one in another" {
  var ledger = ledger_with_the_maze()
  ledger.keep_night(Floor(:spare, Drawing(room_with(maze_room.furniture.reversed()))))
  expect ledger.best_in(:spare) == 422
  ledger.keep_night(Floor(:spare, Drawing(bare_room)))
  expect ledger.best_in(:spare) is none
  ledger.keep_floor(Floor(:spare, Drawing(bare_room)))
  expect ledger.best_in(:spare) == 88
}

test "the Guest Room keeps its drawing and best for the same dare, and for no other" {
  (dare, before) = (Dare(maze()), ledger_with_the_maze())
  var ledger = copy before
  ledger.keep_dare(dare)
  played = Floor(:guest, maze(), dare: dare)
  ledger.keep_floor(played)
  ledger.keep_night(played)
  ledger.keep_dare(Dare { ..dare, layout: room_with(maze_room.furniture.reversed()) })
  expect ledger.entry_in(:guest) == played.entry() and ledger.best_in(:guest) == 422
  expect read_ledger(json.encode(ledger)) == ledger and salvage(json.encode(ledger)) == ledger

  // A tab that's still playing the old dare can't save into the new one.
  ledger.keep_dare(Dare { ..dare, strokes: "{dare.strokes} 20,20," })
  ledger.keep_floor(played)
  ledger.keep_night(played)
  expect ledger.text_in(:guest) == "" and ledger.best_in(:guest) is none
  expect ledger.entry_in(:spare) == before.entry_in(:spare) and ledger.best_in(:spare) == 422
}

test "a saved dare that's bad takes the Guest Room with it, and nothing else" {
  var saved = ledger_with_the_maze()
  dare = Dare(maze())
  saved.keep_dare(dare)
  for bad in junk + [json.encode(Dare { ..dare, strokes: "" })] {
    expect read_ledger(json.encode(saved).replace(json.encode(dare), bad)) == ledger_with_the_maze()
  }
}
