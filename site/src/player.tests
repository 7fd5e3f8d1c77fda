// Steps that the page tests share. They take places in cells.
import test_tabs { BrowserTab, TestColor, css, open_tab }

pub fn open_game() -> BrowserTab {
  tab = open_tab("/")
  tab.set_frame_rate(5)
  tab
}

// Where the middle of a cell is, in pixels from the stage's corner.
pub fn pixel_of(tab: BrowserTab, x: Int, y: Int) -> (F64, F64) {
  scale = tab.bounding_box(css(".stage")).width / 160.0
  ((F64(x) + 0.5) * scale, (F64(y) + 0.5) * scale)
}

pub fn color_on(tab: BrowserTab, canvas: Str, x: Int, y: Int) -> TestColor {
  (left, top) = pixel_of(tab, x, y)
  tab.color_at(css(canvas), left, top)
}

pub fn point_at(tab: BrowserTab, x: Int, y: Int) {
  (left, top) = pixel_of(tab, x, y)
  tab.point_at(css(".stage"), left, top)
}

// Presses at the first place and drags through the rest, without letting go.
pub fn drag(tab: BrowserTab, places: [(Int, Int)]) {
  for i, (x, y) in places {
    point_at(tab, x, y)
    if i == 0 { tab.pointer_down() }
  }
}

pub fn draw(tab: BrowserTab, places: [(Int, Int)]) {
  drag(tab, places)
  tab.pointer_up()
}

pub fn text_of(tab: BrowserTab, selector: Str) -> Text { tab.texts(css(selector)).join(" | ") }

pub fn chalk_left(tab: BrowserTab) -> Text { text_of(tab, "#chalk-left") }

pub fn shows_chalk(tab: BrowserTab, x: Int, y: Int) -> Bool {
  color = color_on(tab, "#chalk", x, y)
  color.a > 150 and min(color.r, color.g) > 215 and color.b > 200
}

// Grub has to go under the first wall and the desk, over the top of the second, and back down.
pub fn win_the_garret(tab: BrowserTab) {
  draw(tab, [(56, 15), (56, 80), (106, 80), (106, 90)])
  draw(tab, [(126, 90), (126, 30)])
}

pub fn sit_out_the_night(tab: BrowserTab) {
  for _ in 0..3 { tab.press("b") }
}

pub fn score_in(tab: BrowserTab) -> Text { text_of(tab, "#score strong") }

pub fn open_workbench() -> BrowserTab {
  tab = open_game()
  for button in ["Spare Room", "Furnish"] { tab.click(button) }
  tab
}

pub fn put_down(tab: BrowserTab, kind: Str, from: (Int, Int), to: (Int, Int)) {
  tab.click("Put down")
  tab.type("Kind of furniture", kind)
  draw(tab, [from, to])
}

// This leaves 140.2 inches, with the chalk in hand, and Grub is due at 7:02 am.
pub fn open_maze() -> BrowserTab {
  tab = open_workbench()
  put_down(tab, "Wardrobe", (30, 4), (59, 17))
  put_down(tab, "Chest", (108, 20), (129, 32))
  put_down(tab, "Desk", (104, 88), (133, 103))
  tab.click("Done furnishing")
  win_the_garret(tab)
  tab
}
