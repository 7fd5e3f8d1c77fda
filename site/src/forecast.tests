import test_tabs { BrowserTab, css, wait }
import ./player { color_on, drag, draw, open_game, text_of }

with test_tabs

test "the score and the route follow a stroke while it's still being drawn" {
  tab = open_game()

  // Grub has 62 cells to go, at 0.7 a minute.
  expect text_of(tab, "#score") == "88 of 360 minutes"
  expect text_of(tab, ".panel li") == "Grub 5 in. wide 1:28 am"
  expect color_on(tab, "#chalk", 45, 60).a > 0 and color_on(tab, "#chalk", 40, 83).a == 0

  // It has to cross x = 39 to 41 at y = 83. That's 23 diagonal steps down and 10 back up to the
  // bed's corner, and the other 29 are straight, which makes 75.2 cells.
  drag(tab, [(40, 30), (40, 80)])
  expect text_of(tab, "#score") == "107 of 360 minutes" and text_of(tab, ".arrival") == "1:47 am"
  expect color_on(tab, "#chalk", 45, 60).a == 0 and color_on(tab, "#chalk", 40, 83).a > 0
  tab.pointer_up()
  expect text_of(tab, "#score") == "107 of 360 minutes"

  share = tab.bounding_box(css(".track div")).width / tab.bounding_box(css(".track")).width
  expect share.is_near(107.0 / 360.0, 0.005)
}

test "a crack that turns Lummox aside doesn't slow Needle" {
  tab = open_game()
  tab.click("Scullery")
  before = tab.texts(css(".arrival"))
  draw(tab, [(120, 2), (120, 43)])
  draw(tab, [(120, 49), (120, 90)])
  after = tab.texts(css(".arrival"))
  expect after[0] == before[0] and after[1] > before[1]
}

test "each imp is painted at its hole, as wide as the rules say" {
  tab = open_game()
  tab.click("Undercroft")
  wait(1s)
  expect color_on(tab, "#action", 147, 34).a > 200 and color_on(tab, "#action", 151, 41).a < 100
  expect color_on(tab, "#action", 140, 8).a == 255
}

test "every imp has its own row, and two of a kind are told apart by their walls" {
  tab = open_game()
  tab.click("Study")
  expect text_of(tab, "#score") == "47 of 360 minutes"
  expect tab.texts(css(".panel li")) == [
    "Needle 3 in. wide 3:22 am",
    "Grub 5 in. wide, top 2:09 am",
    "Lummox 9 in. wide 12:47 am",
    "Grub 5 in. wide, bottom 1:00 am",
  ]
}

// The dots keep moving, so this looks along a stretch of the row.
fn shows_dots(tab: BrowserTab, left: Int, y: Int) -> Bool {
  for x in left..left + 7 {
    if color_on(tab, "#action", x, y).a > 100 { return true }
  }

  false
}

test "the marching dots leave their old route before the stroke is let go" {
  tab = open_game()
  wait(300ms)
  expect shows_dots(tab, 45, 60)
  drag(tab, [(40, 30), (40, 80)])
  wait(300ms)
  expect not shows_dots(tab, 45, 60)
}
