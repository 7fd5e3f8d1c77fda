import test_tabs { BrowserTab, css, wait }
import ./player {
  chalk_left, color_on, drag, draw, open_game, open_room, score_in, skip_to_the_verdict, text_of,
  win_the_garret,
}
import ./rules/samples { maze_strokes, maze_walls }

with test_tabs

fn shows_imp(tab: BrowserTab, x: Int, y: Int) -> Bool { color_on(tab, "#action", x, y).a == 255 }

test "with no chalk down, Grub walks straight to the bed, and gets there when the forecast said" {
  tab = open_game()
  tab.click("Blow out the candle")

  // Two seconds are 48 minutes, in which Grub goes 33.6 cells.
  wait(2020ms)
  expect text_of(tab, ".clock") == "12:48 am"
  expect shows_imp(tab, 40, 60) and not shows_imp(tab, 8, 60) and not shows_imp(tab, 50, 60)
  wait(3s)
  expect text_of(tab, ".clock") == "1:28 am" and shows_imp(tab, 70, 60)
  expect text_of(tab, ".verdict")
    == "Pinched! Grub got to the bed at 1:28 am, 272 minutes short of dawn."
  expect not tab.is_visible("On to the Scullery")

  tab.click("Back to the drawing")
  tab.click("Blow out the candle")
  expect text_of(tab, ".clock") == "12:00 am"
  wait(1s)
  expect text_of(tab, ".clock") != "12:00 am"
}

test "a drawing that lasts ends at cockcrow, and leads on to the next room" {
  tab = open_game()
  win_the_garret(tab)
  expect text_of(tab, "#score") == "360 of 360 minutes"
  expect text_of(tab, ".notice") == "That will hold them. Blow out the candle!"
  expect text_of(tab, ".arrival") == "7:02 am"
  tab.click("Blow out the candle")
  tab.click("Skip to the end")
  expect text_of(tab, ".clock") == "6:00 am"
  expect tab.has_text(css(".verdict"), "with 62 minutes to spare")
  tab.click("On to the Scullery")
  expect chalk_left(tab) == "220.0 inches" and tab.is_visible("Blow out the candle")
}

test "an imp that's due on the stroke of six is too late" {
  set_time_limit(120s)
  tab = open_game()
  draw(tab, maze_walls[0])
  draw(tab, [(126, 90), (126, 45)])
  expect chalk_left(tab) == "152.2 inches" and text_of(tab, ".arrival") == "6:00 am"
  tab.click("Blow out the candle")
  expect text_of(tab, ".notice") == "The candle is out. It's all up to the chalk now."
  tab.click("Skip to the end")
  expect text_of(tab, ".verdict h3") == "Cock-a-doodle-doo!"
  expect text_of(tab, ".verdict p")
    == "Your drawing used up all 360 minutes. The sun turned the imps to stone, with 0 minutes to spare."
  expect text_of(tab, "#best") == "Best: 360" and tab.is_visible("Garret (survived)")
}

test "an imp that's due a minute before six pinches the apprentice" {
  set_time_limit(120s)
  tab = open_game()
  draw(tab, maze_walls[0])
  draw(tab, [(125, 90), (125, 45)])
  skip_to_the_verdict(tab)
  expect text_of(tab, ".verdict h3") == "Pinched!"
  expect text_of(tab, ".verdict p") == "Grub got to the bed at 5:59 am, 1 minute short of dawn."
  expect text_of(tab, "#best") == "Best: 359" and tab.count(css(".sun")) == 0
}

test "the verdict names the imp that came first" {
  tab = open_room("Scullery")
  tab.click("Blow out the candle")
  tab.click("Skip to the end")
  expect tab.has_text(css(".verdict"), "Lummox got to the bed")
}

test "the verdict names the imp that came first, even if another was due in the same minute" {
  tab = open_room("Study")

  // Lummox now takes 60.8 minutes, and the bottom Grub still takes 60.
  draw(tab, [(132, 28), (132, 46)])
  expect tab.texts(css(".arrival"))[2..] == ["1:00 am", "1:00 am"]
  tab.click("Blow out the candle")
  tab.click("Skip to the end")
  expect text_of(tab, ".verdict")
    == "Pinched! Grub got to the bed at 1:00 am, 300 minutes short of dawn."
}

test "nothing can be drawn in the dark, not even the end of a stroke" {
  tab = open_game()
  drag(tab, [(40, 40), (40, 80)])
  tab.press("b")
  tab.pointer_up()
  draw(tab, [(50, 40), (50, 80)])
  expect chalk_left(tab) == "320.0 inches"
  tab.press("escape")
  draw(tab, [(50, 40), (50, 80)])
  expect chalk_left(tab) == "277.0 inches"
}

test "Undo in the night lights the candle again, takes the stroke back and sets no best" {
  set_time_limit(120s)
  tab = open_game()
  draw(tab, [(40, 40), (40, 80)])
  tab.click("Blow out the candle")
  wait(1s)
  tab.press("ctrl+z")
  expect tab.is_visible("Blow out the candle") and not tab.is_visible(css(".clock"))
  expect chalk_left(tab) == "320.0 inches" and tab.count(css("#best")) == 0
  tab.press("ctrl+shift+z")
  expect chalk_left(tab) == "277.0 inches" and score_in(tab) == "106"
}

test "leaving the room ends its night" {
  tab = open_game()
  tab.click("Blow out the candle")
  expect tab.is_visible(css(".clock"))
  tab.click("Library")
  expect not tab.is_visible(css(".clock")) and tab.is_visible("Blow out the candle")
}

test "holding the key that blows out the candle doesn't skip the night" {
  tab = open_game()
  tab.key_down("b")
  tab.key_repeat("b")
  expect tab.is_visible("Skip to the end")
}

test "a double click moves the night on by just one step" {
  set_time_limit(120s)
  tab = open_game()
  win_the_garret(tab)
  tab.double_click("Blow out the candle")
  expect tab.is_visible("Skip to the end") and tab.count(css(".verdict, #best")) == 0
  tab.double_click("Skip to the end")
  expect tab.has_text(css(".verdict"), "with 62 minutes to spare")
  tab.double_click("Back to the drawing")
  expect tab.is_visible("Blow out the candle") and chalk_left(tab) == "140.2 inches"
}

test "a double click does what one click does, wherever its second half lands" {
  set_time_limit(120s)
  tab = open_game()
  tab.resize(each(1280, 390), 800)
  (button, phases_before) = each(
    ("Blow out the candle", 0),
    ("Skip to the end", 1),
    ("Back to the drawing", 2),
    ("On to the Scullery", 2),
  )

  // The Garret is won, and the Scullery has a dot that a stray click could sweep.
  saved = `{"drawings":[["scullery","110,60,"],["garret","` + maze_strokes + `"]]}`
  var outcomes = List<(Text, Text, Text?)>()
  for is_double in [false, true] {
    tab.store(:local, "progress", saved, is_heard: false)
    tab.reload()
    for _ in 0..phases_before { tab.press("b") }
    if is_double { tab.double_click(button) } else { tab.click(button) }
    outcomes.push((text_of(tab, ".panel"), text_of(tab, ":focus"), tab.stored(:local, "progress")))
  }

  expect outcomes[1] == outcomes[0]
}

test "other buttons still count both halves of a double click, and Enter counts every press" {
  tab = open_game()
  for x in [20, 30] { draw(tab, [(x, 30)]) }
  tab.click("Blow out the candle")
  for _ in 0..2 { tab.press("enter") }
  tab.double_click("Undo")
  expect chalk_left(tab) == "320.0 inches" and text_of(tab, "#best") == "Best: 88"
}
