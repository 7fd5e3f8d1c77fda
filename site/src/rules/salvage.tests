import sim
import ./floor { Floor }
import ./plan { Plan }
import ./samples { ledger_of, ledger_with_the_maze, maze, maze_room, piece, room_with }

// Each of these is JSON, but isn't a room, a drawing or a best.
const junk: List<Text> = [
  "null",
  "true",
  "-1",
  "0.5",
  "1e999",
  "[]",
  `["garret"]`,
  `["attic",7]`,
  `["attic","40,40,"]`,
  `["garret",7,7]`,
  `["\ud800"]`,
  `{"twice":1,"twice":2}`,
  "[".repeat(300) + "]".repeat(300),
]

// The entries as a JSON list. Round each one is the junk, by itself and as every room's value.
fn littered<T: Json>(entries: Map<Level, T>, bad: Str) -> Text {
  litter = "{bad},{Level.all.map(level => "[{json.encode(level)},{bad}]").join(",")}"
  kept = entries.map((level, value) => ",[{json.encode(level)},{json.encode(value)}],{litter}")
  "[{litter}{kept.join("")}]"
}

test "a ledger reads back as it was saved" (level: Level, rooms: List<(Level, Text, u16)>) {
  ledger = ledger_of(level, rooms)
  expect read_ledger(json.encode(ledger)) == ledger
}

test "no bad entry costs a good one anything" (level: Level, rooms: List<(Level, Text, u16)>) {
  ledger = ledger_of(level, rooms)
  bad = junk[Sim.below(junk.size)]
  text = json.object()
    .put("level", level)
    .raw("drawings", littered(ledger.drawings, bad))
    .raw("best_arrivals", littered(ledger.best_arrivals, bad))
    .finish()
  expect read_ledger(text) == ledger
}

test "a whole part that can't be read costs the other parts nothing" {
  ledger = ledger_of(:study, [(:library, "60,76,", 0)])
  (part, expected) = each(
    (`"study"`, Ledger.from_parts(:garret, ledger.drawings, ledger.best_arrivals)),
    (`[["library","60,76,"]]`, Ledger.from_parts(:study, Map(), ledger.best_arrivals)),
    (`[["library",0]]`, Ledger.from_parts(:study, ledger.drawings, Map())),
  )

  for bad in junk + [`"attic"`] {
    expect read_ledger(json.encode(ledger).replace(part, bad)) == expected
  }
}

expect read_ledger(each("", "nonsense", `{"level":"study"`)) is none

test "a best below 0 is passed over, even if nothing else is wrong" {
  ledger = read_ledger(`{"best_arrivals":[["garret",-1],["study",0]]}`) else panic("unread")
  expect ledger.best_in(:garret) is none and ledger.best_in(:study) == 0
}

test "the Spare Room's layout, drawing and best read back" {
  ledger = read_ledger(json.encode(ledger_with_the_maze())) else panic("unread")
  expect ledger == ledger_with_the_maze() and ledger.best_in(:spare) == 422
  expect ledger.floor_in(:spare).drawing.routes == maze().routes
}

test "a bad layout is passed over with its drawing, and costs no other room anything" {
  walled = room_with([piece(:bookcase, 40, 4, 8, 60), piece(:bookcase, 40, 64, 8, 48)])
  lawless = [
    walled,
    room_with([piece(:crate, 70, 50, 8, 8)]),
    Plan { ..maze_room, imps: [] },
    Plan { ..maze_room, chalk: 1790 },
    room_with(maze_room.furniture + [piece(:crate, 134, 90, 22, 10)]),
  ]
  saved = ledger_with_the_maze()
  for bad in junk + lawless.map(plan => json.encode(plan)) {
    ledger =
      read_ledger(json.encode(saved).replace(json.encode(maze_room), bad)) else panic("unread")
    expect ledger.entry_in(:spare) == Ledger().entry_in(:spare) and ledger.best_in(:spare) is none
    expect ledger.entry_in(:library).strokes == "60,76," and ledger.best_in(:library) == 400
  }
}

test "a garbled stroke costs the Spare Room neither its layout nor its other strokes" {
  text = json.encode(ledger_with_the_maze()).replace(" 126,90,", " nonsense 126,90,")
  ledger = read_ledger(text) else panic("unread")
  expect ledger.floor_in(:spare).entry() == Floor(:spare, maze()).entry()
}

test "the Guest Room's dare, drawing and best read back, whole or an entry at a time" {
  var ledger = ledger_with_the_maze()
  played = Floor(:guest, maze(), dare: Dare(maze()))
  ledger.keep_dare(Dare(maze()))
  ledger.keep_floor(played)
  ledger.keep_night(played)
  expect ledger.entry_in(:guest) == played.entry() and ledger.best_in(:guest) == 422
  expect read_ledger(json.encode(ledger)) == ledger and salvage(json.encode(ledger)) == ledger
}

test "a saved dare that's bad takes the Guest Room with it, and nothing else" {
  var saved = ledger_with_the_maze()
  dare = Dare(maze())
  saved.keep_dare(dare)
  for bad in junk + [json.encode(Dare { ..dare, strokes: "" })] {
    expect read_ledger(json.encode(saved).replace(json.encode(dare), bad)) == ledger_with_the_maze()
  }
}
