// The steps and questions that the page tests share. They take places in cells.
import json
import test_tabs { BrowserTab, TestColor, css, open_blank_tab }
import ./rules/plan { Plan }
import ./rules/samples { dare_text, maze_strokes, maze_walls }

// Opening the game.

pub fn open_game(address: Str = "/", has_touch_screen: Bool = false) -> BrowserTab {
  tab = open_blank_tab()
  if has_touch_screen { tab.add_touch_screen() }
  tab.visit(address)
  tab.set_frame_rate(5)
  tab
}

pub fn open_room(title: Str) -> BrowserTab {
  tab = open_game()
  tab.click(title)
  tab
}

pub fn open_workbench() -> BrowserTab {
  tab = open_room("Spare Room")
  tab.click("Furnish")
  tab
}

// The layout comes from a save, so nothing is furnished by hand, and there's nothing to undo.
pub fn open_spare_room(layout: Plan, has_touch_screen: Bool = false) -> BrowserTab {
  tab = open_game(has_touch_screen: has_touch_screen)
  tab.store(:local, "progress", json.object().put("spare_layout", layout).finish())
  tab.click("Spare Room")
  tab
}

// This leaves 140.2 inches, with the chalk in hand, and Grub is due at 7:02 am.
pub fn open_maze() -> BrowserTab {
  tab = open_workbench()
  put_down(tab, "Wardrobe", (30, 4), (59, 17))
  put_down(tab, "Chest", (108, 20), (129, 32))
  put_down(tab, "Desk", (104, 88), (133, 103))
  tab.click("Done furnishing")
  win_the_garret(tab)
  tab
}

// Pointing and drawing.

// Where the middle of a cell is, in pixels from the stage's corner.
pub fn pixel_of(tab: BrowserTab, x: Int, y: Int) -> (F64, F64) {
  scale = tab.bounding_box(css(".stage")).width / 160.0
  ((F64(x) + 0.5) * scale, (F64(y) + 0.5) * scale)
}

pub fn point_at(tab: BrowserTab, x: Int, y: Int) {
  (left, top) = pixel_of(tab, x, y)
  tab.point_at(css(".stage"), left, top)
}

// Presses at the first place and drags through the rest, without letting go.
pub fn drag(tab: BrowserTab, places: [(Int, Int)]) {
  for i, (x, y) in places {
    point_at(tab, x, y)
    if i == 0 { tab.pointer_down() }
  }
}

// Drags and lets go, with whichever tool is in hand.
pub fn draw(tab: BrowserTab, places: [(Int, Int)]) {
  drag(tab, places)
  tab.pointer_up()
}

pub fn use_tool(tab: BrowserTab, tool: Str, places: [(Int, Int)]) {
  tab.click(tool)
  draw(tab, places)
}

pub fn win_the_garret(tab: BrowserTab) {
  for wall in maze_walls { draw(tab, wall) }
}

// Furnishing.

pub fn put_down(tab: BrowserTab, kind: Str, from: (Int, Int), to: (Int, Int)) {
  tab.click("Put down")
  tab.type("Kind of furniture", kind)
  draw(tab, [from, to])
}

pub fn add_hole(tab: BrowserTab, breed: Str, x: Int, y: Int) {
  tab.click("Mousehole")
  tab.type("Breed of imp", breed)
  draw(tab, [(x, y)])
}

pub fn set_chalk(tab: BrowserTab, inches: Str) {
  tab.type("Inches of chalk", inches)
  tab.click("Set")
}

// Nights and dares.

pub fn skip_to_the_verdict(tab: BrowserTab) {
  for _ in 0..2 { tab.press("b") }
}

// This ends with the candle lit again.
pub fn sit_out_the_night(tab: BrowserTab) {
  skip_to_the_verdict(tab)
  tab.press("b")
}

// Saves a dawn in each of the six rooms but the Garret, in place of whatever was saved.
pub fn survive_all_but_the_garret(tab: BrowserTab) {
  bests = `["scullery",360],["library",400],["undercroft",361],["glasshouse",500],["study",360]`
  tab.store(:local, "progress", `{"best_arrivals":[` + bests + `]}`)
}

pub fn link_to(layout: Plan, strokes: Str = maze_strokes) -> Text {
  "/#dare={dare_text(layout, strokes)}"
}

// Copies a dare in the Spare Room, and opens its link in the same tab.
pub fn take_own_dare(tab: BrowserTab) {
  tab.click("Copy a dare")
  tab.visit("/#{tab.value("Your dare's link").cut('#').1 else panic("the link has no dare")}")
}

// Reading the words.

pub fn text_of(tab: BrowserTab, selector: Str) -> Text { tab.texts(css(selector)).join(" | ") }

pub fn chalk_left(tab: BrowserTab) -> Text { text_of(tab, "#chalk-left") }

pub fn score_in(tab: BrowserTab) -> Text { text_of(tab, "#score strong") }

// Reading the pictures.

pub fn color_on(tab: BrowserTab, canvas: Str, x: Int, y: Int) -> TestColor {
  (left, top) = pixel_of(tab, x, y)
  tab.color_at(css(canvas), left, top)
}

// A white mark.
pub fn shows_chalk(tab: BrowserTab, x: Int, y: Int) -> Bool {
  color = color_on(tab, "#chalk", x, y)
  color.a > 150 and min(color.r, color.g) > 215 and color.b > 200
}

// A mark in solid gold, which the rag or the thumb would take.
pub fn shows_gold(tab: BrowserTab, x: Int, y: Int) -> Bool {
  color = color_on(tab, "#chalk", x, y)
  color.a > 150 and color.r > 215 and color.g > 170 and color.b < 150
}

// Any trace of gold, however faint, since a hint is dashed.
pub fn shows_hint(tab: BrowserTab, x: Int, y: Int) -> Bool {
  color = color_on(tab, "#chalk", x, y)
  color.a > 0 and color.r > color.g > color.b
}

// A red mark, or the red wash over a piece that would be refused.
pub fn shows_red(tab: BrowserTab, x: Int, y: Int) -> Bool {
  color = color_on(tab, "#chalk", x, y)
  color.r > 150 and color.r > color.g + 70
}
