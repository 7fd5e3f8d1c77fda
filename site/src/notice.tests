import test_tabs { BrowserTab, css }
import ./player { chalk_left, drag, draw, open_game, open_room, text_of }

with test_tabs

// The warning and the refusal both name this imp, and the chalk and the forecast stay as they were.
fn expect_sealing(tab: BrowserTab, places: [(Int, Int)], name: Str, reason: Str) {
  before = (chalk_left(tab), text_of(tab, "#score"), text_of(tab, ".panel li"))
  drag(tab, places)
  expect text_of(tab, ".notice") == "This stroke would seal {name} out, so it will be refused."
  tab.pointer_up()
  expect text_of(tab, ".notice") == "Refused: that would {reason} No chalk was spent."
  expect (chalk_left(tab), text_of(tab, "#score"), text_of(tab, ".panel li")) == before
}

fn expect_refusal(tab: BrowserTab, places: [(Int, Int)], name: Str, gap: Int) {
  expect_sealing(tab, places, name, "seal {name} out. Leave a gap {gap} inches wide.")
}

fn expect_blocked_hole(tab: BrowserTab, places: [(Int, Int)], name: Str) {
  expect_sealing(tab, places, name, "block {name}'s mousehole. Draw further from it.")
}

test "a ring in the Study is refused for Lummox, until it has the gap that was asked for" {
  set_time_limit(120s)
  tab = open_room("Study")
  ring: List<(Int, Int)> = [(90, 50), (90, 38), (122, 38), (122, 78), (90, 78)]
  expect_refusal(tab, ring + [(90, 50)], "Lummox", 9)
  expect chalk_left(tab) == "320.0 inches"
  expect tab.texts(css(".panel li")).map(row => Text(row.cut(' ').0))
    == ["Needle", "Grub", "Lummox", "Grub"]
  expect_refusal(tab, ring + [(90, 54)], "Lummox", 9)
  draw(tab, ring + [(90, 60)])
  expect chalk_left(tab) == "185.4 inches"
}

test "a wall across the Scullery is refused for Lummox, until it has the gap that was asked for" {
  tab = open_room("Scullery")
  expect_refusal(tab, [(110, 2), (110, 118)], "Lummox", 9)
  draw(tab, [(110, 2), (110, 106)])
  expect chalk_left(tab) == "114.0 inches" and text_of(tab, "#score") == "156 of 360 minutes"
}

test "a ring in the Glasshouse is refused for Grub, until it has the gap that was asked for" {
  tab = open_room("Glasshouse")
  ring: List<(Int, Int)> = [(64, 56), (64, 40), (96, 40), (96, 80), (64, 80)]
  expect_refusal(tab, ring + [(64, 56)], "Grub", 5)
  draw(tab, ring + [(64, 62)])
  expect chalk_left(tab) == "101.4 inches"
}

test "an imp that still has a way in isn't named, however fat it is" {
  tab = open_room("Study")
  expect_refusal(tab, [(80, 10), (80, 118)], "Grub", 5)
  expect_refusal(tab, [(2, 94), (18, 94), (18, 118)], "Needle", 3)
}

test "the widest imp is named when a thinner one is listed after it" {
  expect_refusal(open_room("Library"), [(2, 66), (158, 66)], "Grub", 5)
}

test "a refusal doesn't come back after a night, or hide the hints' line" {
  set_time_limit(120s)
  tab = open_room("Scullery")
  expect_refusal(tab, [(110, 2), (110, 118)], "Lummox", 9)
  for button in ["Blow out the candle", "Skip to the end", "Back to the drawing"] {
    tab.click(button)
  }

  expect text_of(tab, ".notice")
    == "Needle slips through cracks that stop Lummox, but Lummox is twice as quick."
  expect_refusal(tab, [(110, 2), (110, 118)], "Lummox", 9)
  tab.click("Peek at your master's notes")
  expect text_of(tab, ".notice")
    == "Your master would chalk the golden marks. Trace them, or do better."
}

test "a refusal lasts until the player moves on, in whichever way" {
  set_time_limit(120s)
  tab = open_game()
  draw(tab, [(80, 60)])
  for button in ["Ruler", "Garret"] { tab.click(button) }
  expect text_of(tab, ".alarming") == "Chalk only takes on bare floor."
  match each("hint", "night", "room") {
    "hint" => tab.click("Peek at your master's notes")
    "night" => for key in ["b", "escape"] { tab.press(key) }
    else => for room in ["Library", "Garret"] { tab.click(room) }
  }

  expect tab.count(css(".alarming")) == 0
}

test "a dot under Grub blocks its mousehole, but a box round it needs a gap" {
  set_time_limit(120s)
  tab = open_game()
  expect_blocked_hole(tab, [(10, 60)], "Grub")
  expect_refusal(tab, [(2, 50), (20, 50), (20, 70), (2, 70)], "Grub", 5)
  draw(tab, [(11, 60)])
  expect chalk_left(tab) == "317.0 inches" and text_of(tab, "#score") == "91 of 360 minutes"
}

test "a mousehole is only blamed if it's that of the widest imp that's sealed out" {
  set_time_limit(120s)
  tab = open_room("Scullery")
  expect_blocked_hole(tab, [(8, 30)], "Needle")
  expect_blocked_hole(tab, [(12, 88)], "Lummox")
  expect_refusal(tab, [(8, 30), (20, 30), (20, 118)], "Lummox", 9)
}
