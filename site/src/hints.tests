import test_tabs { BrowserTab }
import ./player { chalk_left, color_on, draw, open_game, text_of }

with test_tabs

fn shows_hint(tab: BrowserTab, x: Int, y: Int) -> Bool {
  color = color_on(tab, "#chalk", x, y)
  color.a > 0 and color.r > color.g > color.b
}

test "the first circle is shown until most of it could have been traced" {
  tab = open_game()
  draw(tab, [(20, 30), (30, 30)])
  expect shows_hint(tab, 80, 35)
  draw(tab, [(10, 82), (140, 82)])
  expect not shows_hint(tab, 80, 35)
}

test "hints come one at a time, cost nothing, and stay in their room" {
  tab = open_game()
  tab.click("Library")
  tab.click("Peek at your master's notes")
  expect shows_hint(tab, 40, 52) and not shows_hint(tab, 114, 64)
  expect text_of(tab, ".notice")
    == "Your master would chalk the golden marks. Trace them, or do better."
  tab.click("Show hint 2 of 3")
  tab.click("Show hint 3 of 3")
  expect shows_hint(tab, 114, 64) and chalk_left(tab) == "160.0 inches"
  tab.click("Glasshouse")
  tab.click("Peek at your master's notes")
  tab.click("Show hint 2 of 2")
  expect shows_hint(tab, 94, 50)
  tab.click("Hide the hints")
  expect not shows_hint(tab, 94, 50)
}
