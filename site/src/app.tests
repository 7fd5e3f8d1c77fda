import test_tabs { TestColor, css }
import ./level { Level }
import ./player {
  color_on, draw, link_to, open_game, open_maze, open_room, open_spare_room, text_of,
}
import ./rules/plan { Kind }
import ./rules/samples { maze_room, piece, room_with }

with test_tabs

const sheet = TestColor { r: 243, g: 233, b: 212, a: 255 }

test "each room has its own story, and its bed is painted where it stands" {
  tab = open_game()
  expect tab.has_text(css(".notice"), "Your first night")
  expect color_on(tab, "#scenery", 73, 57) == sheet
  tab.click("Scullery")
  expect tab.has_text(css(".notice"), "Needle slips through cracks")
  expect color_on(tab, "#scenery", 73, 57) != sheet and color_on(tab, "#scenery", 129, 57) == sheet
}

test "a piece of furniture is painted over just the cells that it takes up" {
  tab = open_room("Scullery")

  // The table stands on end, from (68, 70) to (85, 101), and is redder than the floor.
  for (x, y) in [(68, 70), (85, 101), (68, 101)] { expect color_on(tab, "#scenery", x, y).r > 85 }
  for (x, y) in [(67, 85), (86, 85), (76, 69), (76, 102)] {
    expect color_on(tab, "#scenery", x, y).r < 85
  }
}

test "the smallest piece of each kind has no part of its picture on the floor beside it" {
  set_time_limit(120s)
  pieces =
    Kind.all.map(kind => piece(kind, 12 + 24 * (Int(kind) % 6), 10 + 90 * (Int(kind) / 6), 8, 8))
  tab = open_spare_room(room_with(pieces))
  for small in pieces {
    (left, middle) = (small.area.left, small.area.top + 3)
    for x in [left - 3, left, left + 10] {
      color = color_on(tab, "#scenery", x, middle)
      is_brighter_than_the_floor = max(color.r, color.b) > 70
      expect is_brighter_than_the_floor == (x == left)
    }
  }
}

test "the lesson opens and closes, and its keys don't reach the game" {
  tab = open_game()
  tab.click("How to play")
  expect tab.has_text(css("dialog"), "and 3 inches more")
  expect tab.has_text(css("dialog"), "The thumb rubs out just the bit of a stroke")
  tab.press("b")
  tab.click("Take up the chalk")
  expect tab.count(css("dialog")) == 0 and tab.is_visible("Blow out the candle")
}

test "the busiest room fits a laptop, and a phone either way up" {
  tab = open_room("Study")
  tab.resize(1366, 700)
  button = tab.bounding_box("Blow out the candle")
  expect button.y + button.height <= 700.0
  for (width, height) in [(360, 740), (844, 390)] {
    tab.resize(width, height)
    expect not tab.overflows_horizontally(css("html"))
  }
}

test "all eight tabs can be reached on a phone either way up, with no scrolling sideways" {
  set_time_limit(120s)
  tab = open_game()
  (width, height) = each((390, 800), (844, 390))
  tab.resize(width, height)
  tab.visit(link_to(maze_room))
  boxes = tab.bounding_boxes(css("[role=tab]"))
  expect boxes.size == 8 and boxes.all(box => box.x >= 0.0 and box.x + box.width <= F64(width))
  for level in Level.all {
    tab.click(level.title)
    expect text_of(tab, "[aria-selected=true]") == level.title
    expect not tab.overflows_horizontally(css("html"))
  }
}

test "all four tools fit in one row on a phone, either way up" {
  set_time_limit(120s)
  tab = open_game()
  for (width, height) in [(320, 640), (390, 800), (844, 390)] {
    tab.resize(width, height)
    boxes = tab.bounding_boxes(css(".tool"))
    expect tab.texts(css(".tool")) == ["Chalk", "Ruler", "Rag", "Thumb"]
    expect boxes.all(box => box.y == boxes[0].y and min(box.width, box.height) >= 44.0)
    expect boxes[0].x >= 0.0 and boxes[3].x + boxes[3].width <= F64(width)
    expect not tab.overflows_horizontally(css(".tool", text: "Thumb"))
    expect not tab.overflows_horizontally(css("html"))
  }
}

test "the room and its longest line both fit a phone on its side" {
  set_time_limit(120s)
  tab = open_maze()
  tab.visit(link_to(maze_room))
  tab.resize(844, 390)
  for button in ["Spare Room", "Furnish", "Remove"] { tab.click(button) }
  draw(tab, [(115, 95)])
  (room, line) = (tab.bounding_box(css(".stage")), tab.bounding_box(css(".alarming")))
  expect tab.bounding_box(css("h1")).y >= 0.0 and room.height > 280.0
  expect room.y + room.height <= line.y and line.y + line.height <= 390.0
}

test "the sound stays off once it's been turned off" {
  tab = open_game()
  expect tab.attribute("Sound", "aria-pressed") == "true"
  tab.click("Sound")
  tab.reload()
  expect tab.attribute("Sound", "aria-pressed") == "false"
}

test "the page stands up to someone who presses things at random" {
  set_time_limit(120s)
  tab = open_game()
  tab.set_frame_rate(1)
  tab.run_random_steps(40)
}
