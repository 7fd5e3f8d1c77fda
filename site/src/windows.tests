// How the page fits windows of different sizes. On a touch screen, a finger is the only way to get
// about.
import random
import test_tabs { BoundingBox, BrowserTab, css, wait }
import ./level { Level }
import ./player {
  chalk_left, draw, link_to, open_game, open_room, open_spare_room, text_of, use_tool,
}
import ./rules/grid { Cell }
import ./rules/imp { Imp }
import ./rules/plan { Plan }
import ./rules/samples { maze_room }

with test_tabs

const small_phones: List<(Int, Int)> = [(640, 360), (568, 320), (568, 280), (640, 280), (640, 480)]

data Screen { tab: BrowserTab, width: F64, height: F64 }

fn Screen.new(tab: BrowserTab, size: (Int, Int)) -> Screen {
  tab.resize(size.0, size.1)
  Screen { tab, width: F64(size.0), height: F64(size.1) }
}

// A Spare Room with four imps has the tallest panel, and a dare adds the eighth tab.
fn open_busiest(has_touch_screen: Bool = true) -> BrowserTab {
  imps = [8, 30, 90, 111].map(y => Imp { breed: :grub, hole: Cell(8, y) })
  tab = open_spare_room(Plan { ..maze_room, imps }, has_touch_screen: has_touch_screen)
  tab.visit(link_to(maze_room))
  tab
}

// Edges are placed to a fraction of a pixel.
fn is_inside(box: BoundingBox, frame: BoundingBox) -> Bool {
  box.x > frame.x - 0.5
    and box.y > frame.y - 0.5
    and box.x + box.width < frame.x + frame.width + 0.5
    and box.y + box.height < frame.y + frame.height + 0.5
}

fn Screen.shows(self, target: Str) -> Bool {
  is_inside(@tab.bounding_box(target), BoundingBox {
    x: 0.0,
    y: 0.0,
    width: @width,
    height: @height,
  })
}

fn Screen.spans(self, box: BoundingBox) -> Bool { box.x >= 0.0 and box.x + box.width <= @width }

// Swipes beside the room or under it, until all of the target is in view. A tap alone would scroll
// to it as no finger can.
fn Screen.swipe_to(self, target: Str) {
  for _ in 0..20 {
    (panel, box) = (@tab.bounding_box(css(".panel")), @tab.bounding_box(target))
    if @shows(target) and is_inside(box, panel) { return }
    top = max(
      if panel.x > @width / 3.0 { panel.y } else { @tab.bounding_box(css(".notice")).y },
      0.0,
    )
    bottom = min(panel.y + panel.height, @height)
    expect bottom - top > 60.0

    game = @tab.bounding_box(css(".game"))
    (x, from) = (panel.x + 14.0, if box.y < top { top + 20.0 } else { bottom - 20.0 })
    @tab.finger_down(css(".game"), x - game.x, from - game.y)
    @tab.finger_move(css(".game"), x - game.x, (top + bottom) / 2.0 - game.y)
    @tab.finger_up()
  }

  panic("no swipe brings {target} into view")
}

fn Screen.reach_and_tap(self, target: Str) {
  @swipe_to(target)
  @tab.tap(target)
}

test "a night can be played on a small phone that's on its side" {
  set_time_limit(120s)
  tab = open_game(has_touch_screen: true)
  screen = Screen(tab, small_phones[each(0..small_phones.size)])
  expect screen.shows(css(".stage")) and screen.shows(css(".notice"))
  screen.swipe_to("Blow out the candle")
  expect chalk_left(tab) == "320.0 inches"
  tab.tap("Blow out the candle")
  for _ in 0..5 {
    expect screen.shows(css(".stage")) and screen.shows(css(".clock"))
    wait(1s)
  }

  screen.swipe_to(css(".verdict p"))
  expect text_of(tab, ".verdict p") == "Grub got to the bed at 1:28 am, 272 minutes short of dawn."
  screen.reach_and_tap("Back to the drawing")
  expect chalk_left(tab) == "320.0 inches" and screen.shows(css(".stage"))
}

test "a finger can reach every tab and tool on a small phone that's on its side" {
  set_time_limit(120s)
  tab = open_busiest()
  screen = Screen(tab, small_phones[each(0..small_phones.size)])
  row = tab.bounding_box(css("[role=tablist]"))
  expect tab.bounding_boxes(css("[role=tab]")).count(box => is_inside(box, row)) == 8
  for target in [css("[role=tablist]"), "Sound", "How to play"] { expect screen.shows(target) }

  tab.tap("Spare Room")
  for (tools, next) in [
    (["Chalk", "Ruler", "Rag", "Thumb"], "Furnish"),
    (["Put down", "Move", "Mousehole", "Remove"], "Done furnishing"),
  ] {
    for tool in tools {
      screen.reach_and_tap(css(".tool", text: tool))
      expect text_of(tab, ".tool[aria-pressed=true]") == tool
    }

    expect not tab.overflows_horizontally(css("html, .panel, .tool"))
    screen.reach_and_tap(next)
  }

  expect chalk_left(tab) == "320.0 inches" and screen.shows(css(".stage"))
}

// Most of the sizes are near the smallest, where there's least to spare.
fn size_from(least: Int, most: Int, edit rng: random.Rng) -> Int {
  least + rng.below(1 + rng.below(most - least + 1))
}

test "any wide window keeps the room and its longest line in view, with the panel beside them" {
  set_time_limit(180s)
  tab = open_busiest(has_touch_screen: each(true, false))
  tab.click("Spare Room")
  for y in [92, 95] { draw(tab, [(100, y), (140, y)]) }
  tab.click("Furnish")
  use_tool(tab, "Remove", [(115, 95)])
  expect text_of(tab, ".alarming").ends_with("Rub out the red strokes first.")

  var rng = random.new(1)
  var sizes: List<(Int, Int)> = [
    (568, 280), (568, 567), (641, 280), (844, 390), (2560, 280), (1280, 800),
  ]

  for _ in 0..30 {
    width = size_from(568, 1600, edit rng)
    sizes.push((width, size_from(280, min(width - 1, 1000), edit rng)))
  }

  for size in sizes {
    screen = Screen(tab, size)

    // The wheel gets to each end of the panel much sooner than a finger does.
    for (distance, end) in [(2000.0, "Blow out the candle"), (-2000.0, css("#score"))] {
      tab.scroll_by(css(".panel"), 0.0, distance)
      expect screen.shows(end) and screen.shows(css(".stage")) and screen.shows(css(".alarming"))
    }

    (room, panel) = (tab.bounding_box(css(".stage")), tab.bounding_box(css(".panel")))
    expect room.width >= 200.0 and room.x + room.width <= panel.x
    expect room.y + room.height <= tab.bounding_box(css(".alarming")).y
    if size == (844, 390) {
      expect room.height > 280.0 and tab.bounding_box(css("h1")).y >= 0.0
    }

    expect not tab.overflows_horizontally(css("html, .panel, .tool"))
  }
}

test "any upright phone shows the whole room and its clock at night, and lets a finger get back" {
  set_time_limit(180s)
  tab = open_busiest()
  tab.click("Spare Room")

  var rng = random.new(1)
  var sizes: List<(Int, Int)> = [(320, 568)]
  for _ in 0..5 {
    sizes.push((size_from(320, 480, edit rng), size_from(640, 1000, edit rng)))
  }

  for size in sizes {
    screen = Screen(tab, size)
    screen.reach_and_tap("Blow out the candle")
    expect screen.shows(css(".stage")) and screen.shows(css(".clock"))
    for button in ["Skip to the end", "Back to the drawing"] { screen.reach_and_tap(button) }
    expect chalk_left(tab) == "320.0 inches" and not tab.overflows_horizontally(css("html"))
  }
}

test "the room is as large as there's space for on a phone either way up, and on a laptop" {
  tab = open_game(has_touch_screen: true)
  for (width, height, room_width) in [(390, 800, 377.2), (844, 390, 397.3), (1280, 800, 890.7)] {
    tab.resize(width, height)
    expect tab.bounding_box(css(".stage")).width.is_near(room_width, 0.1)
  }
}

test "the Study's four imps leave the candle in view on a laptop" {
  tab = open_room("Study")
  tab.resize(1366, 700)
  button = tab.bounding_box("Blow out the candle")
  expect button.y + button.height <= 700.0
}

test "a phone either way up fits four tools in a row, and eight tabs, with no scrolling sideways" {
  set_time_limit(120s)
  tab = open_game()
  screen = Screen(tab, each((320, 640), (360, 740), (390, 800), (844, 390)))
  tools = tab.bounding_boxes(css(".tool"))
  expect tab.texts(css(".tool")) == ["Chalk", "Ruler", "Rag", "Thumb"]
  expect tools.all(box => box.y == tools[0].y and min(box.width, box.height) >= 44.0)
  expect tools.all(box => screen.spans(box)) and not tab.overflows_horizontally(css("html, .tool"))

  tab.visit(link_to(maze_room))
  tabs = tab.bounding_boxes(css("[role=tab]"))
  expect tabs.size == 8 and tabs.all(box => screen.spans(box))
  for level in Level.all {
    tab.click(level.title)
    expect text_of(tab, "[aria-selected=true]") == level.title
    expect not tab.overflows_horizontally(css("html"))
  }
}
