import test_tabs { BrowserTab, css, wait }
import ./player {
  add_hole, chalk_left, color_on, drag, draw, open_game, open_room, open_workbench, score_in,
  set_chalk, text_of, use_tool,
}

with test_tabs

test "the score and the route follow a stroke while it's still being drawn" {
  tab = open_game()

  // Grub has 62 cells to go, at 0.7 a minute.
  expect text_of(tab, "#score") == "88 of 360 minutes"
  expect text_of(tab, ".panel li") == "Grub 5 in. wide 1:28 am"
  expect color_on(tab, "#chalk", 45, 60).a > 0 and color_on(tab, "#chalk", 40, 83).a == 0

  // It has to cross x = 39 to 41 at y = 83. That's 23 diagonal steps down and 10 back up to the
  // bed's corner, and the other 29 are straight, which makes 75.2 cells.
  drag(tab, [(40, 30), (40, 80)])
  expect text_of(tab, "#score") == "107 of 360 minutes" and text_of(tab, ".arrival") == "1:47 am"
  expect color_on(tab, "#chalk", 45, 60).a == 0 and color_on(tab, "#chalk", 40, 83).a > 0
  tab.pointer_up()
  expect text_of(tab, "#score") == "107 of 360 minutes"

  share = tab.bounding_box(css(".track div")).width / tab.bounding_box(css(".track")).width
  expect share.is_near(107.0 / 360.0, 0.005)
}

test "a crack that turns Lummox aside doesn't slow Needle" {
  tab = open_room("Scullery")
  before = tab.texts(css(".arrival"))
  draw(tab, [(120, 2), (120, 43)])
  draw(tab, [(120, 49), (120, 90)])
  after = tab.texts(css(".arrival"))
  expect after[0] == before[0] and after[1] > before[1]
}

test "each imp is painted at its hole, as wide as the rules say" {
  tab = open_room("Undercroft")
  wait(1s)
  expect color_on(tab, "#action", 147, 34).a > 200 and color_on(tab, "#action", 151, 41).a < 100
  expect color_on(tab, "#action", 140, 8).a == 255
}

test "every imp has its own row, and two of a kind are told apart by their walls" {
  tab = open_room("Study")
  expect text_of(tab, "#score") == "47 of 360 minutes"
  expect tab.texts(css(".panel li")) == [
    "Needle 3 in. wide 3:22 am",
    "Grub 5 in. wide, top 2:09 am",
    "Lummox 9 in. wide 12:47 am",
    "Grub 5 in. wide, bottom 1:00 am",
  ]
}

// The dots keep moving, so this looks along a stretch of the row.
fn shows_dots(tab: BrowserTab, left: Int, y: Int) -> Bool {
  for x in left..left + 7 {
    if color_on(tab, "#action", x, y).a > 100 { return true }
  }

  false
}

test "the marching dots leave their old route before the stroke is let go" {
  tab = open_game()
  wait(300ms)
  expect shows_dots(tab, 45, 60)
  drag(tab, [(40, 30), (40, 80)])
  wait(300ms)
  expect not shows_dots(tab, 45, 60)
}

// Needle has to walk the width of the room four times, and there's chalk for most of a fifth.
fn open_long_way_round() -> BrowserTab {
  tab = open_workbench()
  add_hole(tab, "Needle", 8, 8)
  use_tool(tab, "Remove", [(8, 60)])
  use_tool(tab, "Move", [(80, 60), (146, 102)])
  set_chalk(tab, "600")
  for button in ["Done furnishing", "Ruler"] { tab.click(button) }
  for line in [[(0, 14), (151, 14)], [(159, 22), (8, 22)], [(0, 30), (151, 30)]] { draw(tab, line) }
  tab
}

test "an imp that's more than a day away isn't shown as due tonight" {
  set_time_limit(240s)
  tab = open_long_way_round()
  expect text_of(tab, ".arrival") == "4:57 pm"
  for (end, arrival) in [(25, "11:57 pm"), (24, "12:01 am +1 day")] {
    draw(tab, [(159, 38), (end, 38)])
    expect text_of(tab, ".arrival") == arrival
    tab.click("Undo")
  }

  draw(tab, [(159, 38), (15, 38)])
  expect text_of(tab, ".panel li") == "Needle 3 in. wide 12:37 am +1 day"
  expect chalk_left(tab) == "3.0 inches" and score_in(tab) == "360"

  // The time keeps to one line, clear of the name, and all of the row is on the screen.
  for (width, height) in [(390, 800), (568, 320), (320, 568)] {
    tab.resize(width, height)
    [name, time] = tab.bounding_boxes(css("li > span")) else panic("a row has a name and a time")
    expect not name.overlaps(time) and time.height < 30.0 and time.x + time.width <= F64(width)
    expect not tab.overflows_horizontally(css("html, .panel, li, li > span"))
  }
}
