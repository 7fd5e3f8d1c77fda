import test_tabs { TestColor, css }
import ./player { color_on, open_game }

with test_tabs

const sheet = TestColor { r: 243, g: 233, b: 212, a: 255 }

test "each room has its own story, and its bed is painted where it stands" {
  tab = open_game()
  expect tab.has_text(css(".notice"), "Your first night")
  expect color_on(tab, "#scenery", 73, 57) == sheet
  tab.click("Scullery")
  expect tab.has_text(css(".notice"), "Needle slips through cracks")
  expect color_on(tab, "#scenery", 73, 57) != sheet and color_on(tab, "#scenery", 129, 57) == sheet
}

test "a piece of furniture is painted over just the cells that it takes up" {
  tab = open_game()
  tab.click("Scullery")

  // The table stands on end, from (68, 70) to (85, 101), and is redder than the floor.
  for (x, y) in [(68, 70), (85, 101), (68, 101)] { expect color_on(tab, "#scenery", x, y).r > 85 }
  for (x, y) in [(67, 85), (86, 85), (76, 69), (76, 102)] {
    expect color_on(tab, "#scenery", x, y).r < 85
  }
}

test "the lesson opens and closes, and its keys don't reach the game" {
  tab = open_game()
  tab.click("How to play")
  expect tab.has_text(css("dialog"), "and 3 inches more")
  tab.press("b")
  tab.click("Take up the chalk")
  expect tab.count(css("dialog")) == 0 and tab.is_visible("Blow out the candle")
}

test "the busiest room fits a laptop, and a phone either way up" {
  tab = open_game()
  tab.click("Study")
  tab.resize(1366, 700)
  button = tab.bounding_box("Blow out the candle")
  expect button.y + button.height <= 700.0
  for (width, height) in [(360, 740), (844, 390)] {
    tab.resize(width, height)
    expect not tab.overflows_horizontally(css("html"))
  }
}

test "the sound stays off once it's been turned off" {
  tab = open_game()
  expect tab.attribute("Sound", "aria-pressed") == "true"
  tab.click("Sound")
  tab.reload()
  expect tab.attribute("Sound", "aria-pressed") == "false"
}

test "the page stands up to someone who presses things at random" {
  set_time_limit(120s)
  tab = open_game()
  tab.set_frame_rate(1)
  tab.run_random_steps(40)
}
