import test_tabs { BrowserTab, css, wait }
import ./player {
  chalk_left, color_on, drag, draw, link_to, open_game, open_maze, open_workbench, put_down,
  score_in, sit_out_the_night, skip_to_the_verdict, survive_all_but_the_garret, take_own_dare,
  text_of, win_the_garret,
}
import ./rules/plan { Plan }
import ./rules/samples { maze_room, maze_strokes, piece, room_with }

with test_tabs

const smudged = "That dare is smudged, and can't be played."

fn verdict_in(tab: BrowserTab) -> Text {
  skip_to_the_verdict(tab)
  words = text_of(tab, ".verdict, .panel .primary")
  tab.press("b")
  words
}

test "a dare can be copied just while the drawing lasts until dawn" {
  set_time_limit(120s)
  tab = open_maze()
  tab.click("Copy a dare")
  link = tab.value("Your dare's link")
  expect tab.copied() == link and link.starts_with("http") and link.ends_with(link_to(maze_room))
  tab.click("Undo")
  expect tab.is_disabled("Copy a dare") and not tab.is_visible("Your dare's link")
}

test "a friend plays a dare and beats it, and their own Spare Room is left alone" {
  set_time_limit(120s)
  tab = open_workbench()
  expect tab.is_disabled("Copy a dare")
  put_down(tab, "Bookcase", (40, 4), (47, 63))
  tab.visit(link_to(maze_room))
  expect tab.address() == "/" and text_of(tab, "[aria-selected=true]") == "Guest Room"
  expect chalk_left(tab) == "320.0 inches" and score_in(tab) == "88"
  expect text_of(tab, "#to-beat") == "To beat: 360 + 62"
  expect not tab.is_visible("Furnish") and not tab.is_visible("Copy a dare")
  for button in ["Peek at your friend's notes", "Show hint 2 of 2"] { tab.click(button) }
  expect color_on(tab, "#chalk", 126, 50).a > 0
  expect text_of(tab, ".notice")
    == "Your friend chalked the golden marks. Trace them, or do better."

  win_the_garret(tab)
  expect verdict_in(tab).ends_with("with 62 minutes to spare. | Back to the drawing")
  expect text_of(tab, "#best") == "Best: 360 + 62"
  draw(tab, [(56, 80), (56, 108)])
  expect verdict_in(tab).contains("with 71 minutes to spare. You've beaten the dare.")
  tab.click("Spare Room")
  tab.reload()
  expect score_in(tab) == "92" and tab.count(css("#to-beat")) == 0
}

test "the Guest Room keeps its time to beat through a sweep, a look at another room and an Undo" {
  set_time_limit(120s)
  tab = open_maze()
  tab.click("Copy a dare")
  expect text_of(tab, ".own-room small") == "Copied. Send it to a friend."
  take_own_dare(tab)
  draw(tab, [(40, 40), (40, 80)])
  tab.click("Sweep")
  expect chalk_left(tab) == "320.0 inches" and text_of(tab, "#to-beat") == "To beat: 360 + 62"
  for button in ["Garret", "Guest Room", "Undo"] { tab.click(button) }
  expect chalk_left(tab) == "277.0 inches" and score_in(tab) == "106"
  expect text_of(tab, "#to-beat") == "To beat: 360 + 62"
}

test "the same dare keeps the Guest Room, a smudged one changes nothing, and another replaces it" {
  set_time_limit(120s)
  link = link_to(maze_room)
  tab = open_game(link)
  draw(tab, [(40, 40), (40, 80)])
  sit_out_the_night(tab)
  tab.reload()
  tab.click("Garret")
  tab.visit(link)
  expect chalk_left(tab) == "277.0 inches" and score_in(tab) == "106"
  expect text_of(tab, "#best") == "Best: 106"

  before = (text_of(tab, ".panel"), tab.stored(:local, "progress"))
  bad_links: List<Text> = [
    link[..link.size / 2],
    link_to(Plan { ..maze_room, chalk: 1790 }),
    link_to(maze_room, strokes: maze_strokes.cut(' ').0),
    link_to(room_with(maze_room.furniture + [piece(:crate, 134, 90, 22, 10)])),
    link_to(room_with(maze_room.furniture + [maze_room.furniture[0]])),
  ]

  for bad in bad_links {
    tab.visit(bad)
    expect text_of(tab, ".notice") == smudged and tab.address() == "/"
    expect (text_of(tab, ".panel"), tab.stored(:local, "progress")) == before
    tab.press("c")
    expect text_of(tab, ".notice") != smudged
  }

  draw(tab, [(20, 20)])
  tab.visit(link_to(Plan { ..maze_room, chalk: 3000 }))
  expect chalk_left(tab) == "300.0 inches"
    and tab.count(css("#best")) == 0
    and tab.is_disabled("Undo")
}

test "a smudged dare opens no Guest Room" {
  tab = open_game("/#dare={each("", "%ff%", "e30")}")
  expect text_of(tab, ".notice") == smudged and tab.count(css("[role=tab]")) == 7
}

test "a tab follows another to a new dare, and leaves the old one's hints, Undo and stroke behind" {
  set_time_limit(120s)
  first = open_game(link_to(maze_room, strokes: "{maze_strokes} 56,80,{"8".repeat(28)}"))
  draw(first, [(20, 20)])
  for button in ["Sweep", "Peek at your friend's notes", "Show hint 2 of 3", "Show hint 3 of 3"] {
    first.click(button)
  }

  drag(first, [(40, 40), (40, 80)])
  _ = open_game(link_to(maze_room))
  wait(200ms)
  first.pointer_up()
  expect text_of(first, "#to-beat") == "To beat: 360 + 62" and chalk_left(first) == "320.0 inches"
  expect first.is_disabled("Undo") and first.is_visible("Peek at your friend's notes")
}

test "a tab that hasn't heard that its dare has gone saves no stroke or night anywhere" {
  set_time_limit(120s)
  tab = open_game(link_to(maze_room))
  tab.store(:local, "progress", `{"level":"guest"}`, is_heard: false)
  if each(false, true) { draw(tab, [(40, 40), (40, 80)]) } else { skip_to_the_verdict(tab) }

  for _ in 0..2 {
    expect text_of(tab, "[aria-selected=true]") == "Garret" and tab.count(css("[role=tab]")) == 7
    expect chalk_left(tab) == "320.0 inches" and tab.count(css("#best")) == 0
    tab.reload()
  }
}

test "the apprenticeship is just the six rooms" {
  set_time_limit(120s)
  tab = open_game()
  survive_all_but_the_garret(tab)
  tab.visit(link_to(maze_room))
  win_the_garret(tab)
  expect not verdict_in(tab).contains("apprentice no longer")
  tab.click("Garret")
  win_the_garret(tab)
  expect verdict_in(tab).contains("apprentice no longer")
}
