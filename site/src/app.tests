import test_tabs { TestColor, css, wait }
import ./player { chalk_left, color_on, open_game, open_room, open_spare_room, text_of }
import ./rules/plan { Kind }
import ./rules/samples { piece, room_with }

with test_tabs

const sheet = TestColor { r: 243, g: 233, b: 212, a: 255 }

// These are the rows of README.md's table.
const first_night: List<(List<(Text, Int)>, Text)> = [
  ([("tab", 5), ("left", 6), ("up", 11)], "320.0 inches, 1:28 am"),
  ([("space", 1), ("down", 16), ("right", 12), ("down", 2), ("space", 1)], "200.2 inches, 5:09 am"),
  ([("right", 6), ("space", 1), ("up", 14), ("space", 1)], "142.2 inches, 7:02 am"),
]

test "the keys in README.md win the first night" {
  set_time_limit(180s)
  tab = open_game()
  for (keys, figures) in first_night {
    for (key, times) in keys {
      for _ in 0..times { tab.press(key) }
    }

    expect "{chalk_left(tab)}, {text_of(tab, ".arrival")}" == figures
  }

  tab.press("b")
  wait(14s)
  expect tab.count(css(".verdict")) == 0
  wait(2s)
  expect text_of(tab, ".verdict h3") == "Cock-a-doodle-doo!"
  expect tab.has_text(css(".verdict"), "with 62 minutes to spare")
  expect tab.is_visible("Garret (survived)") and tab.is_visible("On to the Scullery")
}

test "each room has its own story, and its bed is painted where it stands" {
  tab = open_game()
  expect tab.has_text(css(".notice"), "Your first night")
  expect color_on(tab, "#scenery", 73, 57) == sheet
  tab.click("Scullery")
  expect tab.has_text(css(".notice"), "Needle slips through cracks")
  expect color_on(tab, "#scenery", 73, 57) != sheet and color_on(tab, "#scenery", 129, 57) == sheet
}

test "a piece of furniture is painted over just the cells that it takes up" {
  tab = open_room("Scullery")

  // The table stands on end, from (68, 70) to (85, 101), and is redder than the floor.
  for (x, y) in [(68, 70), (85, 101), (68, 101)] { expect color_on(tab, "#scenery", x, y).r > 85 }
  for (x, y) in [(67, 85), (86, 85), (76, 69), (76, 102)] {
    expect color_on(tab, "#scenery", x, y).r < 85
  }
}

test "the smallest piece of each kind has no part of its picture on the floor beside it" {
  set_time_limit(120s)
  pieces =
    Kind.all.map(kind => piece(kind, 12 + 24 * (Int(kind) % 6), 10 + 90 * (Int(kind) / 6), 8, 8))
  tab = open_spare_room(room_with(pieces))
  for small in pieces {
    (left, middle) = (small.area.left, small.area.top + 3)
    for x in [left - 3, left, left + 10] {
      color = color_on(tab, "#scenery", x, middle)
      is_brighter_than_the_floor = max(color.r, color.b) > 70
      expect is_brighter_than_the_floor == (x == left)
    }
  }
}

test "the lesson opens and closes, and its keys don't reach the game" {
  tab = open_game()
  tab.click("How to play")
  expect tab.has_text(css("dialog"), "and 3 inches more")
  expect tab.has_text(css("dialog"), "The thumb rubs out just the bit of a stroke")
  tab.press("b")
  tab.click("Take up the chalk")
  expect tab.count(css("dialog")) == 0 and tab.is_visible("Blow out the candle")
}

test "the sound stays off once it's been turned off" {
  tab = open_game()
  expect tab.attribute("Sound", "aria-pressed") == "true"
  tab.click("Sound")
  tab.reload()
  expect tab.attribute("Sound", "aria-pressed") == "false"
}

test "the page stands up to someone who presses things at random" {
  set_time_limit(120s)
  tab = open_game()
  tab.set_frame_rate(1)
  tab.run_random_steps(40)
}
