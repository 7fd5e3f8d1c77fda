// Steps that the page tests share. They take places in cells.
import test_tabs { BrowserTab, TestColor, css, open_tab }

pub fn open_game() -> BrowserTab {
  tab = open_tab("/")
  tab.set_frame_rate(5)
  tab
}

// Where the middle of a cell is, in pixels from the stage's corner.
pub fn pixel_of(tab: BrowserTab, x: Int, y: Int) -> (F64, F64) {
  scale = tab.bounding_box(css(".stage")).width / 160.0
  ((F64(x) + 0.5) * scale, (F64(y) + 0.5) * scale)
}

pub fn color_on(tab: BrowserTab, canvas: Str, x: Int, y: Int) -> TestColor {
  (left, top) = pixel_of(tab, x, y)
  tab.color_at(css(canvas), left, top)
}
