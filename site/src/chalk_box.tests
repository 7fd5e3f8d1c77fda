import test_tabs
import ./player {
  chalk_left, color_on, drag, draw, open_game, point_at, shows_chalk, text_of, win_the_garret,
}

with test_tabs

test "the ruler draws straight, however the hand wanders" {
  tab = open_game()
  tab.click("Ruler")
  draw(tab, [(40, 40), (55, 60), (40, 80)])
  expect chalk_left(tab) == "277.0 inches"
  expect shows_chalk(tab, 40, 60) and not shows_chalk(tab, 55, 60)
}

test "the rag gives back just what it says that a stroke cost" {
  tab = open_game()
  draw(tab, [(40, 40), (50, 50), (50, 80)])
  draw(tab, [(110, 50), (110, 60)])
  expect chalk_left(tab) == "260.0 inches"
  tab.click("Rag")
  point_at(tab, 52, 70)
  expect text_of(tab, ".notice") == "Rub out this stroke to get back 47.0 inches of chalk."
  draw(tab, [(52, 70)])
  expect chalk_left(tab) == "307.0 inches" and text_of(tab, "#score") == "88 of 360 minutes"

  // A second rub finds nothing there.
  draw(tab, [(52, 70)])
  expect chalk_left(tab) == "307.0 inches"
  expect shows_chalk(tab, 110, 55) and not shows_chalk(tab, 50, 70)

  // Rubbing right across a stroke takes it too.
  draw(tab, [(100, 55), (125, 55)])
  expect chalk_left(tab) == "320.0 inches"
}

test "drawing and sweeping can be undone and redone, but not in another room" {
  tab = open_game()
  expect tab.is_disabled("Undo") and tab.is_disabled("Sweep")
  draw(tab, [(40, 40), (40, 80)])
  tab.click("Sweep")
  expect chalk_left(tab) == "320.0 inches"
  tab.click("Undo")
  expect chalk_left(tab) == "277.0 inches" and shows_chalk(tab, 40, 50)
  tab.press("ctrl+z")
  expect chalk_left(tab) == "320.0 inches" and tab.is_disabled("Undo")
  tab.click("Redo")
  expect chalk_left(tab) == "277.0 inches"
  tab.click("Library")
  expect tab.is_disabled("Undo") and tab.is_disabled("Redo")
}

test "a shortcut in the middle of a stroke gives the stroke up" {
  tab = open_game()
  for key in ["escape", "ctrl+z", "r"] {
    drag(tab, [(40, 40), (40, 60)])
    expect chalk_left(tab) == "297.0 inches"
    tab.press(key)
    point_at(tab, 40, 80)
    tab.pointer_up()
    expect chalk_left(tab) == "320.0 inches"
  }
}

test "the rag turns a stroke gold, and takes that one and no other" {
  tab = open_game()
  for x in [20, 30, 40] { draw(tab, [(x, 30), (x, 40)]) }
  tab.press("e")
  point_at(tab, 31, 35)
  expect color_on(tab, "#chalk", 30, 35).b < 150 and shows_chalk(tab, 20, 35)
  draw(tab, [(31, 35)])
  expect [20, 30, 40].map(x => color_on(tab, "#chalk", x, 35).a > 0) == [true, false, true]
}

test "choosing the room that's already shown doesn't start Undo afresh" {
  tab = open_game()
  draw(tab, [(40, 40), (40, 80)])
  tab.click("Garret")
  tab.click("Undo")
  expect chalk_left(tab) == "320.0 inches"
}

test "the rag takes a stroke when it's rubbed across and back" {
  tab = open_game()
  draw(tab, [(40, 40), (40, 80)])
  tab.click("Rag")
  draw(tab, [(30, 50), (50, 50), (30, 50)])
  expect chalk_left(tab) == "320.0 inches"
}

test "each room keeps its own Undo and Redo, until the page is reloaded" {
  set_time_limit(120s)
  tab = open_game()
  win_the_garret(tab)
  for button in ["Sweep", "Library"] { tab.click(button) }
  expect tab.is_disabled("Undo")
  draw(tab, [(60, 70), (70, 70)])
  expect chalk_left(tab) == "147.0 inches"
  steps = [
    ("Garret", "320.0"),
    ("Undo", "140.2"),
    ("Undo", "198.2"),
    ("Library", "147.0"),
    ("Undo", "160.0"),
    ("Garret", "198.2"),
    ("Redo", "140.2"),
  ]

  for (button, left) in steps {
    tab.click(button)
    expect chalk_left(tab) == "{left} inches"
  }

  tab.reload()
  expect chalk_left(tab) == "140.2 inches" and tab.is_disabled("Undo") and tab.is_disabled("Redo")
}
