import test_tabs { BrowserTab, css }
import ./player {
  chalk_left, color_on, drag, draw, open_game, open_maze, open_workbench, pixel_of, point_at,
  score_in, set_chalk, shows_chalk, shows_gold, take_own_dare, text_of, use_tool,
}

with test_tabs

// This leaves 277.0 inches, with the thumb in hand.
fn open_with_a_wall() -> BrowserTab {
  tab = open_game()
  draw(tab, [(40, 40), (40, 80)])
  tab.click("Thumb")
  tab
}

fn figures_in(tab: BrowserTab) -> Text { "{chalk_left(tab)}, {score_in(tab)}" }

test "the thumb offers the end of a stroke, and each rub is a step of Undo that's saved" {
  set_time_limit(120s)
  tab = open_with_a_wall()
  point_at(tab, 40, 80)
  for is_held in [false, true] {
    if is_held { tab.pointer_down() }
    expect text_of(tab, ".notice") == "Rub out this bit to get back 5.0 inches of chalk."
    expect shows_gold(tab, 40, 78) and shows_chalk(tab, 40, 70)
    expect figures_in(tab) == "277.0 inches, 106"
  }

  tab.pointer_up()
  expect figures_in(tab) == "282.0 inches, 101"
  expect not shows_gold(tab, 40, 78) and not shows_chalk(tab, 40, 78)
  use_tool(tab, "Thumb", [(40, 40)])
  expect chalk_left(tab) == "287.0 inches"
  for (button, left) in [("Undo", 282), ("Undo", 277), ("Redo", 282), ("Redo", 287)] {
    tab.click(button)
    expect chalk_left(tab) == "{left}.0 inches"
  }

  tab.reload()
  expect chalk_left(tab) == "287.0 inches"
}

test "the thumb acts only where it's lifted, and only on chalk in its reach" {
  set_time_limit(120s)
  tab = open_with_a_wall()
  use_tool(tab, "Thumb", [(45, 80)])
  expect chalk_left(tab) == "277.0 inches"
  tab.click("Undo")
  expect chalk_left(tab) == "320.0 inches"
  tab.click("Redo")
  draw(tab, [(40, 40), (45, 80)])
  expect chalk_left(tab) == "277.0 inches"
  draw(tab, [(40, 40), (43, 80)])
  expect figures_in(tab) == "280.0 inches, 104" and shows_chalk(tab, 40, 40)
}

test "a diagonal gives back its longer steps, and a whole stroke its 3 inches too" {
  set_time_limit(120s)
  tab = open_game()
  draw(tab, [(20, 30), (40, 50)])
  expect chalk_left(tab) == "289.0 inches"
  use_tool(tab, "Thumb", [(40, 50)])
  expect chalk_left(tab) == "293.2 inches"
  tab.click("Chalk")
  draw(tab, [(40, 70), (40, 74)])
  expect chalk_left(tab) == "286.2 inches"
  use_tool(tab, "Thumb", [(40, 72)])
  expect chalk_left(tab) == "293.2 inches" and not shows_chalk(tab, 40, 70)
}

test "the thumb takes from the nearest stroke alone, and from the newest in a tie" {
  set_time_limit(120s)
  tab = open_game()
  for x in [40, 44] { draw(tab, [(x, 40), (x, 80)]) }
  expect chalk_left(tab) == "234.0 inches"
  use_tool(tab, "Thumb", [(41, 80)])
  tab.hover("Thumb")
  expect chalk_left(tab) == "238.0 inches" and shows_chalk(tab, 44, 80)
  expect not shows_chalk(tab, 40, 80)
  use_tool(tab, "Thumb", [(42, 40)])
  tab.hover("Thumb")
  expect chalk_left(tab) == "242.0 inches" and shows_chalk(tab, 40, 40)
  expect not shows_chalk(tab, 44, 40)
}

test "a stroke that passes over furniture is still one stroke after a rub" {
  set_time_limit(120s)
  tab = open_game()
  draw(tab, [(100, 26), (140, 26)])
  expect chalk_left(tab) == "299.0 inches"
  use_tool(tab, "Thumb", [(140, 26)])
  expect chalk_left(tab) == "304.0 inches"
  tab.click("Rag")
  draw(tab, [(102, 26)])
  expect chalk_left(tab) == "320.0 inches" and not shows_chalk(tab, 132, 26)
}

test "a leftover that's all on furniture is dropped" {
  set_time_limit(120s)
  tab = open_game()
  draw(tab, [(56, 15), (56, 80)])
  expect chalk_left(tab) == "254.0 inches"
  use_tool(tab, "Thumb", [(56, 18)])
  expect chalk_left(tab) == "260.0 inches"
  expect tab.stored(:local, "progress") is some(saved)
    and saved.contains(`"56,23,` + "8".repeat(57) + `"`)
}

test "a rub frees the furniture that its line ran onto, and goes into a dare" {
  set_time_limit(120s)
  tab = open_maze()
  use_tool(tab, "Thumb", [(126, 32)])
  expect chalk_left(tab) == "144.2 inches" and text_of(tab, ".arrival") == "7:02 am"
  for button in ["Furnish", "Remove"] { tab.click(button) }
  draw(tab, [(115, 25)])
  expect text_of(tab, ".arrival") == "6:16 am"
  for button in ["Undo", "Undo", "Done furnishing"] { tab.click(button) }
  use_tool(tab, "Thumb", [(126, 33)])
  expect chalk_left(tab) == "145.2 inches" and text_of(tab, ".arrival") == "6:14 am"
  take_own_dare(tab)
  expect text_of(tab, "#to-beat") == "To beat: 360 + 14"
  expect tab.is_visible("Peek at your friend's notes")

  // The thumb works in the Guest Room too.
  tab.click("Chalk")
  draw(tab, [(40, 40), (40, 80)])
  use_tool(tab, "Thumb", [(40, 80)])
  expect chalk_left(tab) == "282.0 inches"
}

test "the keyboard and a finger rub too, but only while the candle is lit" {
  set_time_limit(120s)
  tab = open_game()
  draw(tab, [(40, 40), (40, 80)])
  tab.press("t")
  expect tab.attribute("Thumb", "aria-pressed") == "true"
  for key in ["left", "up", "right", "down", "space", "space"] { tab.press(key) }
  expect chalk_left(tab) == "282.0 inches"
  tab.click("Undo")
  expect chalk_left(tab) == "277.0 inches"
  (left, top) = pixel_of(tab, 40, 80)
  tab.finger_down(css(".stage"), left, top)
  tab.finger_up()
  expect chalk_left(tab) == "282.0 inches"

  tab.press("b")
  draw(tab, [(40, 40)])
  expect shows_chalk(tab, 40, 41)
  tab.press("escape")
  expect chalk_left(tab) == "282.0 inches"
}

test "a rub in the middle leaves two strokes, and makes no chalk from nothing" {
  set_time_limit(120s)
  tab = open_with_a_wall()
  drag(tab, [(40, 60)])
  expect text_of(tab, ".notice") == "Rub out this bit to get back 7.0 inches of chalk."
  tab.pointer_up()
  expect figures_in(tab) == "284.0 inches, 88"
  tab.reload()
  expect chalk_left(tab) == "284.0 inches"
  tab.click("Rag")
  for (y, left) in [(45, 302), (75, 320)] {
    draw(tab, [(40, y)])
    expect chalk_left(tab) == "{left}.0 inches"
  }
}

test "a rub where a stroke crosses itself leaves three strokes, which are saved apart" {
  set_time_limit(120s)
  tab = open_game()
  draw(tab, [(20, 40), (50, 40), (50, 55), (35, 55), (35, 25)])
  expect chalk_left(tab) == "228.8 inches"
  tab.click("Thumb")
  point_at(tab, 35, 40)
  expect text_of(tab, ".notice") == "Rub out this bit to get back 14.0 inches of chalk."
  draw(tab, [(35, 40)])
  expect chalk_left(tab) == "242.8 inches"
  tab.reload()
  for (place, left) in [((25, 40), "255.8"), ((50, 50), "307.0"), ((35, 28), "320.0")] {
    use_tool(tab, "Rag", [place])
    expect chalk_left(tab) == "{left} inches"
  }
}

test "a nick that costs chalk says so, and is refused once there's too little" {
  set_time_limit(120s)
  tab = open_workbench()
  set_chalk(tab, "44")
  tab.click("Done furnishing")
  draw(tab, [(40, 40), (40, 80)])
  tab.click("Thumb")
  drag(tab, [(44, 50)])
  expect text_of(tab, ".notice")
    == "Rubbing out this bit splits the stroke, and costs 1.0 inches of chalk."
  tab.pointer_up()
  expect chalk_left(tab) == "0.0 inches"

  drag(tab, [(44, 70)])
  expect text_of(tab, ".alarming")
    == "There's too little chalk to split this stroke, which would cost 1.0 inches."
  expect color_on(tab, "#chalk", 40, 70).g < 150
  tab.pointer_up()
  point_at(tab, 60, 70)
  expect tab.has_text(css(".alarming"), "too little chalk left") and shows_chalk(tab, 40, 70)
  tab.click("Undo")
  expect chalk_left(tab) == "1.0 inches"
}
