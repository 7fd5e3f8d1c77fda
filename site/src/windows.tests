// How the page fits windows of different sizes, with a finger as the only way to get about.
import test_tabs { BoundingBox, BrowserTab, css, open_blank_tab, wait }
import ./player { chalk_left, text_of }

with test_tabs

data Screen { tab: BrowserTab, width: F64, height: F64 }

fn open_screen(width: Int, height: Int, address: Str = "/") -> Screen {
  tab = open_blank_tab()
  tab.add_touch_screen()
  tab.resize(width, height)
  tab.visit(address)
  tab.set_frame_rate(5)
  Screen { tab, width: F64(width), height: F64(height) }
}

// Edges are placed to a fraction of a pixel.
fn is_inside(box: BoundingBox, frame: BoundingBox) -> Bool {
  box.x > frame.x - 0.5
    and box.y > frame.y - 0.5
    and box.x + box.width < frame.x + frame.width + 0.5
    and box.y + box.height < frame.y + frame.height + 0.5
}

fn Screen.shows(self, target: Str) -> Bool {
  is_inside(@tab.bounding_box(target), BoundingBox {
    x: 0.0,
    y: 0.0,
    width: @width,
    height: @height,
  })
}

// Swipes the panel until all of the target is in view. A tap alone would scroll to it by magic.
fn Screen.swipe_to(self, target: Str) {
  for _ in 0..12 {
    (panel, box) = (@tab.bounding_box(css(".panel")), @tab.bounding_box(target))
    if @shows(target) and is_inside(box, panel) { return }
    (top, bottom) = (max(-panel.y, 0.0) + 10.0, min(panel.height, @height - panel.y) - 10.0)
    expect bottom - top > 40.0
    (from, to) = if box.y < panel.y + top { (top, bottom) } else { (bottom, top) }
    @tab.finger_down(css(".panel"), 14.0, from)
    @tab.finger_move(css(".panel"), 14.0, from + (to - from) / 2.0)
    @tab.finger_up()
  }

  panic("no swipe brings {target} into view")
}

fn Screen.reach_and_tap(self, target: Str) {
  @swipe_to(target)
  @tab.tap(target)
}

test "a night can be played on a small phone that's on its side" {
  set_time_limit(120s)
  (width, height) = each((640, 360), (568, 320), (568, 280), (640, 280), (640, 480))
  screen = open_screen(width, height)
  tab = screen.tab
  expect screen.shows(css(".stage")) and screen.shows(css(".notice"))
  screen.swipe_to("Blow out the candle")
  expect chalk_left(tab) == "320.0 inches"
  tab.tap("Blow out the candle")
  for _ in 0..5 {
    expect screen.shows(css(".stage")) and screen.shows(css(".clock"))
    wait(1s)
  }

  screen.swipe_to(css(".verdict p"))
  expect text_of(tab, ".verdict p") == "Grub got to the bed at 1:28 am, 272 minutes short of dawn."
  screen.reach_and_tap("Back to the drawing")
  expect chalk_left(tab) == "320.0 inches" and screen.shows(css(".stage"))
}
