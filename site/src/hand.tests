import test_tabs { css }
import ./player {
  chalk_left, color_on, drag, draw, open_game, open_room, pixel_of, point_at, shows_chalk, text_of,
}

with test_tabs

test "a stroke shows where it's drawn, and wears the chalk down as it goes" {
  tab = open_game()
  expect chalk_left(tab) == "320.0 inches"
  drag(tab, [(40, 40), (40, 80)])
  expect chalk_left(tab) == "277.0 inches"
  point_at(tab, 40, 90)
  tab.pointer_up()
  point_at(tab, 60, 90)
  expect chalk_left(tab) == "267.0 inches"
  expect shows_chalk(tab, 40, 40) and shows_chalk(tab, 40, 90)
  expect not shows_chalk(tab, 42, 60) and not shows_chalk(tab, 50, 90)

  share = tab.bounding_box(css(".stub")).width / tab.bounding_box(css(".groove")).width
  expect share.is_near(267.0 / 320.0, 0.005)
}

test "a closed ring turns red while it's held, and is refused when it's let go" {
  tab = open_game()
  drag(tab, [(60, 40), (100, 40), (100, 80), (60, 80), (60, 50)])
  expect shows_chalk(tab, 80, 40)
  point_at(tab, 60, 40)
  expect text_of(tab, ".notice") == "This stroke would seal Grub out, so it will be refused."
  held = color_on(tab, "#chalk", 80, 40)
  expect held.r > 240 and held.g < 120

  tab.pointer_up()
  expect text_of(tab, ".notice")
    == "Refused: that would seal Grub out. Leave a gap 5 inches wide. No chalk was spent."
  expect chalk_left(tab) == "320.0 inches" and color_on(tab, "#chalk", 80, 40).a == 0
  draw(tab, [(60, 40), (100, 40)])
  expect tab.has_text(css(".notice"), "Your first night")
}

test "a stroke stops where the chalk runs out" {
  tab = open_game()
  draw(tab, [(10, 36), (150, 36)])
  draw(tab, [(10, 40), (150, 40)])
  draw(tab, [(10, 80), (150, 80)])
  expect chalk_left(tab) == "0.0 inches" and tab.has_text(css(".notice"), "all but gone")
  expect shows_chalk(tab, 41, 80) and not shows_chalk(tab, 43, 80)
  draw(tab, [(10, 90), (20, 90)])
  expect tab.has_text(css(".notice"), "too little chalk")
}

test "scribbling on the quilt costs nothing" {
  tab = open_game()
  draw(tab, [(75, 60), (85, 70)])
  expect text_of(tab, ".notice") == "Chalk only takes on bare floor."
  expect chalk_left(tab) == "320.0 inches"
}

test "a right click draws nothing and refuses nothing, on the floor or on the bed" {
  tab = open_game()
  for (x, y) in [(40, 40), (80, 60)] {
    point_at(tab, x, y)
    tab.right_click(css(".stage"))
    expect chalk_left(tab) == "320.0 inches"
    expect text_of(tab, ".notice").starts_with("Your first night.")
  }
}

test "a stroke that's dragged out of the room ends at the wall" {
  tab = open_game()
  draw(tab, [(145, 60), (175, 60)])
  expect chalk_left(tab) == "307.0 inches" and shows_chalk(tab, 155, 60)
}

test "a second finger doesn't disturb a stroke, and an interrupted touch draws nothing" {
  tab = open_game()
  (left, top) = pixel_of(tab, 40, 40)
  (right, bottom) = pixel_of(tab, 120, 80)
  tab.finger_down(css(".stage"), left, top)
  tab.finger_down(css(".stage"), right, top, finger: 2)
  tab.finger_move(css(".stage"), right, bottom, finger: 2)
  tab.finger_up(finger: 2)
  tab.finger_move(css(".stage"), left, bottom)
  expect chalk_left(tab) == "277.0 inches"
  tab.cancel_touch()
  expect chalk_left(tab) == "320.0 inches" and not shows_chalk(tab, 40, 50)
}

test "a stroke can be drawn and rubbed out with the keyboard alone" {
  tab = open_game()
  tab.focus(css(".stage"))
  for key in ["left", "left", "left", "space", "down", "down"] { tab.press(key) }

  // A mouse that's jogged meanwhile doesn't take the stroke over.
  point_at(tab, 20, 20)
  for key in ["shift+down", "space"] { tab.press(key) }
  expect chalk_left(tab) == "308.0 inches" and shows_chalk(tab, 68, 69)
  for key in ["e", "space", "space"] { tab.press(key) }
  expect chalk_left(tab) == "320.0 inches"
}

test "tabbing away gives up a stroke that's half drawn" {
  tab = open_game()
  tab.focus(css(".stage"))
  for key in ["left", "left", "left", "space", "up"] { tab.press(key) }
  expect chalk_left(tab) == "313.0 inches"
  tab.press("tab")
  expect chalk_left(tab) == "320.0 inches"
}

test "a stroke that crosses furniture only shows on either side of it" {
  tab = open_game()
  draw(tab, [(100, 26), (140, 26)])
  expect [107, 118, 130].map(x => shows_chalk(tab, x, 26)) == [true, false, true]
}

test "a spur stays on the floor when the hand comes back along it" {
  tab = open_game()
  draw(tab, [(20, 40), (40, 40), (30, 40), (30, 50)])
  expect shows_chalk(tab, 35, 40) and shows_chalk(tab, 40, 40) and not shows_chalk(tab, 42, 40)

  // That's the crumb, 20 out, 9 back, a diagonal step round the corner, and 9 down.
  expect chalk_left(tab) == "277.6 inches"
}

const ring_so_far: List<(Int, Int)> = [(90, 50), (90, 38), (122, 38), (122, 78), (90, 78)]

test "a ring that overshoots its gap by two inches is saved by coming back" {
  set_time_limit(120s)
  tab = open_room("Study")
  drag(tab, ring_so_far + [(90, 58)])
  expect text_of(tab, ".alarming") == "This stroke would seal Lummox out, so it will be refused."
  point_at(tab, 90, 60)
  for is_lifted in [false, true] {
    if is_lifted { tab.pointer_up() }
    expect tab.count(css(".alarming")) == 0
    expect chalk_left(tab) == "185.4 inches" and text_of(tab, "#score") == "101 of 360 minutes"
    expect shows_chalk(tab, 90, 60) and not shows_chalk(tab, 90, 58)
  }
}

test "a ring that overshoots its gap by three inches is refused, even after coming back" {
  set_time_limit(120s)
  tab = open_room("Study")
  draw(tab, ring_so_far + [(90, 57), (90, 60)])
  expect text_of(tab, ".notice")
    == "Refused: that would seal Lummox out. Leave a gap 9 inches wide. No chalk was spent."
  expect chalk_left(tab) == "320.0 inches"
}

test "a shake shortens a stroke while it lasts, and costs nothing once the hand goes on" {
  tab = open_game()
  drag(tab, [(20, 40), (40, 40), (38, 40)])
  expect chalk_left(tab) == "299.0 inches"
  for (x, y) in [(38, 41), (50, 40)] { point_at(tab, x, y) }
  tab.pointer_up()
  expect chalk_left(tab) == "287.0 inches"
}

test "a click on the floor lifts the keyboard's stroke, and draws no dot" {
  set_time_limit(120s)
  tab = open_game()
  tab.focus(css(".stage"))
  for (key, times) in [("left", 10), ("space", 1), ("down", 5)] {
    for _ in 0..times { tab.press(key) }
  }

  draw(tab, [(120, 50)])
  expect chalk_left(tab) == "297.0 inches"
  expect shows_chalk(tab, 40, 60) and shows_chalk(tab, 40, 80) and not shows_chalk(tab, 120, 50)
  tab.click("Undo")
  expect chalk_left(tab) == "320.0 inches"
}

test "any press lifts any tool that the keyboard holds, and does nothing of its own" {
  set_time_limit(120s)
  tab = open_game()
  draw(tab, [(120, 50)])
  draw(tab, [(68, 56)])
  (shortcut, expected) = each(("c", "303.6 inches"), ("r", "305.4 inches"), ("e", "317.0 inches"))
  for key in [shortcut, "space", "left", "down"] { tab.press(key) }

  // This goes across the other dot, where it could draw a line or rub that out.
  if each(false, true) {
    (left, top) = pixel_of(tab, 120, 45)
    tab.finger_down(css(".stage"), left, top)
    tab.finger_move(css(".stage"), left, top + 50.0)
    tab.finger_up()
  } else {
    draw(tab, [(120, 45), (120, 55)])
  }

  expect chalk_left(tab) == expected and color_on(tab, "#chalk", 120, 50).a > 150
}
