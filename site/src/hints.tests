import test_tabs { BrowserTab }
import ./player {
  chalk_left, color_on, draw, open_game, open_room, open_spare_room, shows_chalk, shows_hint,
  take_own_dare, text_of, win_the_garret,
}
import ./rules/grid { Cell }
import ./rules/imp { Imp }
import ./rules/plan { Plan }
import ./rules/samples { maze_room, maze_walls }

with test_tabs

test "the first circle is shown until most of it could have been traced" {
  tab = open_game()
  draw(tab, [(20, 30), (30, 30)])
  expect shows_hint(tab, 80, 35)
  draw(tab, [(10, 82), (140, 82)])
  expect not shows_hint(tab, 80, 35)
}

test "the first circle counts as a hint that's been shown, and stays when the rest are hidden" {
  set_time_limit(120s)
  tab = open_game()
  for button in ["Peek at your master's notes", "Show hint 3 of 4", "Show hint 4 of 4"] {
    tab.click(button)
  }

  expect shows_hint(tab, 126, 60)
  tab.click("Hide the hints")
  expect shows_hint(tab, 80, 35) and color_on(tab, "#chalk", 126, 60).a == 0
  expect tab.is_visible("Peek at your master's notes")
}

test "hints come one at a time, cost nothing, and stay in their room" {
  tab = open_room("Library")
  tab.click("Peek at your master's notes")
  expect shows_hint(tab, 40, 52) and not shows_hint(tab, 114, 64)
  expect text_of(tab, ".notice")
    == "Your master would chalk the golden marks. Trace them, or do better."
  tab.click("Show hint 2 of 3")
  tab.click("Show hint 3 of 3")
  expect shows_hint(tab, 114, 64) and chalk_left(tab) == "160.0 inches"
  tab.click("Glasshouse")
  tab.click("Peek at your master's notes")
  tab.click("Show hint 2 of 2")
  expect shows_hint(tab, 94, 50)
  tab.click("Hide the hints")
  expect not shows_hint(tab, 94, 50)
}

test "the master's hints cross furniture too, and only show there while they're asked for" {
  tab = open_game()
  for button in ["Glasshouse", "Peek at your master's notes", "Show hint 2 of 2"] {
    tab.click(button)
  }

  expect shows_hint(tab, 32, 41) and shows_hint(tab, 52, 21)
  tab.click("Hide the hints")
  draw(tab, [(70, 21), (40, 21)])
  expect shows_chalk(tab, 65, 21) and color_on(tab, "#chalk", 52, 21).a == 0
}

// The maze as one stroke.
const over_the_desk = maze_walls[0] + maze_walls[1]

fn open_needles_maze(inches: u16) -> BrowserTab {
  imps: List<Imp> = [Imp { breed: :needle, hole: Cell(8, 30) }]
  open_spare_room(Plan { ..maze_room, imps, chalk: 10 * inches })
}

// A hint is dashed, so this looks along a stretch of the row.
fn strongest_gold(tab: BrowserTab, left: Int, y: Int) -> Int {
  var strongest = 0
  for x in left..left + 6 { strongest = max(strongest, color_on(tab, "#chalk", x, y).a) }

  strongest
}

test "a hint runs on over the desk that its stroke crossed, so it can be traced with the same chalk" {
  set_time_limit(120s)
  tab = open_needles_maze(177)
  draw(tab, over_the_desk)
  take_own_dare(tab)
  tab.click("Peek at your friend's notes")
  expect text_of(tab, "#to-beat") == "To beat: 360 + 252"
  expect shows_hint(tab, 116, 90) and not shows_hint(tab, 126, 30)
  expect 60 < strongest_gold(tab, 113, 90) < strongest_gold(tab, 80, 80) - 60

  draw(tab, over_the_desk)
  expect chalk_left(tab) == "0.2 inches" and text_of(tab, ".arrival") == "10:12 am"
  expect shows_chalk(tab, 126, 60) and not shows_chalk(tab, 116, 90)
}

test "two strokes that end on the same desk are two hints, with nothing between them" {
  set_time_limit(120s)
  tab = open_needles_maze(320)
  win_the_garret(tab)
  take_own_dare(tab)
  tab.click("Peek at your friend's notes")
  tab.click("Show hint 2 of 2")
  expect shows_hint(tab, 106, 85) and shows_hint(tab, 126, 85)
  for x in [106, 116, 126] { expect color_on(tab, "#chalk", x, 90).a == 0 }
}
