import test_tabs { BrowserTab, css, wait }
import ./player {
  add_hole, chalk_left, color_on, drag, draw, open_game, open_maze, open_workbench, pixel_of,
  point_at, put_down, score_in, set_chalk, shows_chalk, shows_red, sit_out_the_night, text_of,
  use_tool,
}

with test_tabs

const seals_grub = "Refused: that would seal Grub out. Leave a gap 5 inches wide."
const overlap = "Refused: two things would share the same bit of floor."

fn warning(tab: BrowserTab) -> Text { text_of(tab, ".alarming") }

fn tool_in_hand(tab: BrowserTab) -> Text { text_of(tab, ".tool[aria-pressed=true]") }

test "each furnishing tool says how it's used, and choosing from a list takes up its tool" {
  set_time_limit(120s)
  tab = open_workbench()
  expect text_of(tab, ".notice") == "Drag from one corner to the other to put down a wardrobe."
  tab.type("Breed of imp", "Lummox")
  expect tool_in_hand(tab) == "Mousehole"
  expect text_of(tab, ".notice") == "Press near a wall to give Lummox a mousehole there."
  tab.type("Kind of furniture", "Fern")
  expect tool_in_hand(tab) == "Put down"
  expect text_of(tab, ".notice") == "Drag from one corner to the other to put down a fern."
  tab.click("Move")
  expect text_of(tab, ".notice") == "Drag a piece or the bed to move it."
  tab.click("Remove")
  expect text_of(tab, ".notice") == "Press a piece or a mousehole to remove it."
  for room in ["Garret", "Spare Room"] { tab.click(room) }
  expect tool_in_hand(tab) == "Chalk"
}

test "furniture and mouseholes change the score, unless they'd seal an imp out" {
  set_time_limit(120s)
  tab = open_workbench()
  put_down(tab, "Bookcase", (40, 4), (47, 63))
  expect score_in(tab) == "92" and color_on(tab, "#scenery", 40, 30).r > 85
  draw(tab, [(40, 64), (47, 111)])
  expect warning(tab) == seals_grub and score_in(tab) == "92"
  draw(tab, [(47, 110), (40, 64)])
  expect score_in(tab) == "176"
  add_hole(tab, "Lummox", 5, 30)
  expect warning(tab) == "Refused: that would seal Lummox out. Leave a gap 9 inches wide."
  add_hole(tab, "Needle", 5, 30)
  add_hole(tab, "Lummox", 140, 60)
  expect text_of(tab, ".arrival") == "2:56 am | 5:02 am | 1:02 am" and score_in(tab) == "62"
  wait(300ms)
  for (x, y) in [(8, 30), (151, 60)] { expect color_on(tab, "#action", x, y).a == 255 }
  use_tool(tab, "Done furnishing", [(43, 113)])
  expect warning(tab) == "{seals_grub} No chalk was spent."
}

test "a piece needs floor of its own, and only a change that's allowed is a step of Undo" {
  set_time_limit(120s)
  tab = open_workbench()
  put_down(tab, "Crate", (20, 20), (26, 40))
  expect warning(tab) == "Refused: each side of a piece must be 8 to 60 inches."
  draw(tab, [(60, 50), (70, 60)])
  expect warning(tab) == overlap
  draw(tab, [(3, 20), (20, 30)])
  expect warning(tab) == "Refused: that would leave the floor."
  draw(tab, [(10, 55), (20, 65)])
  expect warning(tab) == overlap
  draw(tab, [(11, 55), (20, 65)])
  expect score_in(tab) == "98"
  put_down(tab, "Barrel", (52, 28), (81, 47))
  expect color_on(tab, "#scenery", 69, 38).r > 120 and color_on(tab, "#scenery", 73, 38).r < 100
  use_tool(tab, "Move", [(80, 60), (110, 60)])
  expect score_in(tab) == "141"
  use_tool(tab, "Remove", [(8, 60)])
  expect warning(tab) == "Refused: the room must have 1 to 4 imps."
  for _ in 0..3 { tab.click("Undo") }
  expect score_in(tab) == "88" and tab.is_disabled("Undo")
}

test "furniture can't disturb a stroke, and the strokes that are in the way turn red" {
  set_time_limit(120s)
  tab = open_maze()
  tab.click("Furnish")
  put_down(tab, "Crate", (50, 40), (60, 50))
  expect warning(tab)
    == "Refused: that would cover chalk, or uncover floor that a stroke passed over. Rub out the red stroke first."
  expect shows_red(tab, 56, 70) and shows_chalk(tab, 126, 60)
  use_tool(tab, "Remove", [(115, 95)])
  expect warning(tab).ends_with("red strokes first.") and shows_red(tab, 126, 60)
  use_tool(tab, "Move", [(115, 95), (117, 95)])
  expect text_of(tab, ".arrival") == "7:06 am" and shows_chalk(tab, 56, 70)
  draw(tab, [(117, 95), (115, 95)])
  draw(tab, [(115, 95), (115, 96)])
  expect warning(tab).ends_with("red strokes first.")
  put_down(tab, "Crate", (134, 90), (155, 99))
  expect warning(tab) == seals_grub
  expect text_of(tab, ".arrival") == "7:02 am" and chalk_left(tab) == "140.2 inches"
}

test "the chalk can be cut to what the strokes cost, and the rag still returns all of that" {
  set_time_limit(120s)
  tab = open_maze()
  tab.click("Furnish")
  for typed in ["601", "180.5", ""] {
    set_chalk(tab, typed)
    expect warning(tab) == "Refused: the chalk must be 20 to 600 inches, and a whole number."
  }

  set_chalk(tab, "179")
  expect warning(tab) == "Refused: your strokes cost 179.8 inches, which is more chalk than that."
  expect tab.value("Inches of chalk") == "320"
  set_chalk(tab, "180")
  expect chalk_left(tab) == "0.2 inches"
  tab.click("Done furnishing")
  use_tool(tab, "Rag", [(126, 60)])
  expect chalk_left(tab) == "58.2 inches" and score_in(tab) == "309"
  for left in ["0.2", "140.2"] {
    tab.click("Undo")
    expect chalk_left(tab) == "{left} inches"
  }

  tab.reload()
  expect text_of(tab, ".arrival") == "7:02 am" and chalk_left(tab) == "140.2 inches"
}

test "the best and its sun show only in the layout that earned them" {
  set_time_limit(120s)
  tab = open_maze()
  sit_out_the_night(tab)
  expect text_of(tab, "#best") == "Best: 360 + 62" and tab.count(css(".sun")) == 1
  tab.click("Furnish")
  add_hole(tab, "Needle", 151, 60)
  expect score_in(tab) == "217" and tab.count(css("#best, .sun")) == 0
  tab.click("Undo")
  expect text_of(tab, "#best") == "Best: 360 + 62" and tab.count(css(".sun")) == 1
  tab.click("Redo")
  sit_out_the_night(tab)
  expect text_of(tab, "#best") == "Best: 217"
  tab.click("Undo")
  expect tab.count(css("#best, .sun")) == 0
}

test "another tab follows the furniture, and a spoiled layout costs the Garret nothing" {
  set_time_limit(120s)
  (first, second) = (open_workbench(), open_game())
  draw(second, [(120, 100)])
  second.press("b")
  put_down(first, "Bookcase", (40, 4), (47, 63))
  wait(200ms)
  expect score_in(second) == "92" and second.is_disabled("Undo") and second.is_visible("Furnish")
  use_tool(first, "Garret", [(40, 40), (40, 80)])
  saved = first.stored(:local, "progress") else panic("nothing was saved")
  first.store(:local, "progress", saved.replace(`"left":40`, `"left":72`), is_heard: false)
  first.reload()
  expect chalk_left(first) == "277.0 inches"
  first.click("Spare Room")
  expect score_in(first) == "88" and chalk_left(first) == "320.0 inches"
}

test "a held piece shows where it would land, and whether it would be refused" {
  set_time_limit(120s)
  tab = open_workbench()
  tab.type("Kind of furniture", "Crate")
  drag(tab, [(20, 65), (11, 55)])
  expect color_on(tab, "#chalk", 18, 57).a == 255 and not shows_red(tab, 18, 57)
  expect score_in(tab) == "98" and warning(tab) == ""
  point_at(tab, 10, 55)
  expect shows_red(tab, 18, 57) and score_in(tab) == "88"
  expect warning(tab) == "This will be refused: two things would share the same bit of floor."
  point_at(tab, 11, 55)
  tab.press("escape")
  tab.pointer_up()
  expect color_on(tab, "#chalk", 18, 56).a == 0 and tab.is_disabled("Undo")
}

test "the keyboard and a finger furnish too, but only while the candle is lit" {
  set_time_limit(120s)
  tab = open_workbench()
  tab.press_in("Kind of furniture", "b")
  tab.click("Move")
  tab.focus(css(".stage"))
  for key in ["space", "right", "right", "space"] { tab.press(key) }
  expect score_in(tab) == "100"

  tab.click("Put down")
  ((left, top), (right, bottom)) = (pixel_of(tab, 40, 4), pixel_of(tab, 47, 63))
  tab.finger_down(css(".stage"), left, top)
  tab.finger_move(css(".stage"), right, bottom)
  tab.finger_up()
  expect score_in(tab) == "103"

  tab.press("b")
  draw(tab, [(20, 50), (30, 90)])
  expect score_in(tab) == "103" and not tab.is_visible("Furnish") and not tab.is_visible("Move")
}

test "twins on one wall are numbered along it, and either can be removed" {
  set_time_limit(120s)
  tab = open_workbench()
  add_hole(tab, "Grub", 2, 20)
  expect text_of(tab, "li small") == "5 in. wide, left 2 | 5 in. wide, left 1"
  use_tool(tab, "Remove", [(2, 60)])
  expect text_of(tab, ".panel li") == "Grub 5 in. wide 1:43 am"
}
