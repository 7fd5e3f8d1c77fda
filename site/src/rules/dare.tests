import ./plan { Plan }
import ./samples { dare_text, draw_whole, maze, maze_room, maze_strokes, piece, room_with }

// This was copied from the game, and players hold links like it, so it has to go on opening.
const copied_maze = [
  "eyJsYXlvdXQiOnsiYmVkIjp7ImxlZnQiOjcwLCJ0b3AiOjQ2LCJ3aWR0aCI6MjAsImhlaWdodCI6Mjh9LCJmdXJuaXR1",
  "cmUiOlt7ImtpbmQiOiJ3YXJkcm9iZSIsImFyZWEiOnsibGVmdCI6MzAsInRvcCI6NCwid2lkdGgiOjMwLCJoZWlnaHQi",
  "OjE0fX0seyJraW5kIjoiY2hlc3QiLCJhcmVhIjp7ImxlZnQiOjEwOCwidG9wIjoyMCwid2lkdGgiOjIyLCJoZWlnaHQi",
  "OjEzfX0seyJraW5kIjoiZGVzayIsImFyZWEiOnsibGVmdCI6MTA0LCJ0b3AiOjg4LCJ3aWR0aCI6MzAsImhlaWdodCI6",
  "MTZ9fV0sImltcHMiOlt7ImJyZWVkIjoiZ3J1YiIsImhvbGUiOnsieCI6OCwieSI6NjB9fV0sImNoYWxrIjozMjAwfSwi",
  "c3Ryb2tlcyI6IjU2LDE1LDg4ODg4ODg4ODg4ODg4ODg4ODg4ODg4ODg4ODg4ODg4ODg4ODg4ODg4ODg4ODg4ODg4ODg4",
  "ODg4ODg4ODg4ODg5NjY2NjY2NjY2NjY2NjY2NjY2NjY2NjY2NjY2NjY2NjY2NjY2NjY2NjY2NjY2NjY2OTg4ODg4ODg4",
  "OCAxMjYsOTAsMjIyMjIyMjIyMjIyMjIyMjIyMjIyMjIyMjIyMjIyMjIyMjIyMjIyMjIyMjIyMjIyMjIyMjIyMjIyMjIy",
  "In0",
].join("")

test "a dare reads back with its layout and its time" {
  text = write_dare(Dare(maze()))
  expect text == copied_maze and text == dare_text(maze_room, maze_strokes)
  dare = read_dare(text) else panic("smudged")
  expect dare.layout == maze_room and dare.senders_drawing()?.routes == maze().routes
}

test "a dare that's cut short anywhere can't be read" {
  text = dare_text(maze_room, maze_strokes)
  for size in 0..text.size { expect read_dare(text[..size]) is none }
}

test "a dare's layout has to keep the rules of furnishing" {
  expect read_dare(dare_text(Plan { ..maze_room, chalk: 1800 }, maze_strokes)) is not none
  layout = each(
    Plan { ..maze_room, chalk: 1790 },
    Plan { ..maze_room, chalk: 6010 },
    Plan { ..maze_room, imps: [] },
    room_with(maze_room.furniture + [piece(:crate, 134, 90, 22, 10)]),
    room_with(maze_room.furniture + [maze_room.furniture[0]]),
  )

  expect read_dare(dare_text(layout, maze_strokes)) is none
}

test "one bad stroke smudges a dare, even if the rest would last until dawn" {
  bad = each("nonsense", "80,60,", "9,60,", "10,100,{"64".repeat(70)}")
  expect read_dare(dare_text(maze_room, "{maze_strokes} {bad}")) is none
}

test "a dare has to last until dawn" {
  expect read_dare(dare_text(maze_room, each("", maze_strokes.cut(' ').0))) is none
}

test "a dare with any one digit changed is smudged, or can be won" {
  set_time_limit(120s)
  text = json.encode(Dare(maze()))
  for at, byte in text.bytes {
    if not byte.is_digit() { continue }
    var damaged: List<u8> = copy text.bytes
    damaged[at] = '0' + u8((Int(byte) + at) % 10)
    dare = read_dare(codec.base64_url(damaged)) else continue
    var drawing = Drawing(dare.layout)
    for hint in dare.senders_drawing()?.strokes else [] { draw_whole(edit drawing, hint.trail) }
    expect drawing.lasts_until_dawn()
  }
}
