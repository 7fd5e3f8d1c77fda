import test_tabs { css, wait }
import ./player {
  chalk_left, drag, draw, open_game, shows_chalk, sit_out_the_night, skip_to_the_verdict,
  survive_all_but_the_garret, text_of, win_the_garret,
}

with test_tabs

test "each room keeps its own drawing, through a reload" {
  tab = open_game()
  draw(tab, [(40, 40), (40, 80)])
  tab.click("Library")
  draw(tab, [(60, 70), (70, 70)])
  draw(tab, [(60, 76), (70, 76)])
  tab.click("Undo")
  tab.reload()
  expect chalk_left(tab) == "147.0 inches" and shows_chalk(tab, 65, 70)
  tab.click("Garret")
  expect chalk_left(tab) == "277.0 inches" and not shows_chalk(tab, 65, 70)
}

test "the best night is kept, and only a dawn earns a sun" {
  tab = open_game()
  sit_out_the_night(tab)
  expect text_of(tab, "#best") == "Best: 88" and tab.count(css(".sun")) == 0
  win_the_garret(tab)
  sit_out_the_night(tab)
  tab.click("Sweep")
  sit_out_the_night(tab)
  expect text_of(tab, "#best") == "Best: 360 + 62" and tab.count(css(".sun")) == 1
  tab.click("Library")
  expect tab.count(css("#best")) == 0
}

test "two tabs add to the same drawing" {
  (first, second) = (open_game(), open_game())
  draw(first, [(40, 40), (40, 80)])
  first.press("b")
  draw(second, [(110, 50), (110, 60)])
  wait(200ms)
  expect chalk_left(first) == "264.0 inches" and chalk_left(second) == "264.0 inches"
  expect first.is_disabled("Undo") and first.is_visible("Blow out the candle")
}

test "the game goes on when nothing can be saved" {
  tab = open_game()
  tab.set_storage_full(true)
  draw(tab, [(40, 40), (40, 80)])
  draw(tab, [(110, 50), (110, 60)])
  expect chalk_left(tab) == "264.0 inches"
}

test "strokes that couldn't be saved can be undone, and are saved once there's room" {
  tab = open_game()
  draw(tab, [(20, 30)])
  tab.set_storage_full(true)
  for x in [30, 40] { draw(tab, [(x, 30)]) }
  tab.click("Undo")
  tab.set_storage_full(false)
  draw(tab, [(50, 30)])
  tab.reload()
  expect chalk_left(tab) == "311.0 inches"
}

test "a saved stroke that can't be read doesn't stop the rest from being swept" {
  tab = open_game()
  tab.store(:local, "progress", `{"drawings":[["garret","nonsense 40,40,888"]]}`)
  tab.reload()
  tab.click("Sweep")
  expect chalk_left(tab) == "320.0 inches"
}

test "a tab that finds that another has mended its save drops its refusal, and can then sweep" {
  tab = open_game()
  tab.store(:local, "progress", `{"drawings":[["garret","nonsense 40,40,888"]]}`)
  draw(tab, [(80, 60)])
  expect text_of(tab, ".alarming") == "Chalk only takes on bare floor."
  tab.store(:local, "progress", `{"drawings":[["garret","40,40,888"]]}`, is_heard: false)
  for left in ["314.0 inches", "320.0 inches"] {
    tab.click("Sweep")
    expect chalk_left(tab) == left and tab.count(css(".alarming")) == 0
  }
}

test "the apprenticeship ends with the last room that's survived, whichever that is" {
  tab = open_game()
  win_the_garret(tab)
  skip_to_the_verdict(tab)
  expect not tab.has_text(css(".verdict"), "apprentice no longer")

  survive_all_but_the_garret(tab)
  wait(200ms)
  win_the_garret(tab)
  skip_to_the_verdict(tab)
  expect tab.has_text(css(".verdict"), "apprentice no longer") and tab.count(css(".sun")) == 6
}

test "a night that's given up sets no best, and one that's watched to its end does" {
  set_time_limit(120s)
  tab = open_game()
  for key in ["b", "escape", "b"] { tab.press(key) }
  tab.click("Study")
  wait(5s)
  expect tab.count(css("#best")) == 0
  tab.press("b")
  wait(3s)
  expect text_of(tab, "#best") == "Best: 47"
  tab.click("Garret")
  expect tab.count(css("#best")) == 0
}

test "two tabs in different rooms keep each other's drawings and bests" {
  set_time_limit(120s)
  (first, second) = (open_game(), open_game())
  second.click("Study")
  drag(first, [(40, 30), (40, 80)])
  draw(second, [(132, 28), (132, 46)])
  first.pointer_up()
  for tab in [first, second] { tab.press("b") }
  wait(6s)
  first.reload()
  expect shows_chalk(first, 132, 40) and text_of(first, "#best") == "Best: 60"
  first.click("Garret")
  expect chalk_left(first) == "267.0 inches" and text_of(first, "#best") == "Best: 107"
}

test "rubbing out, sweeping and redoing each last through a reload" {
  tab = open_game()
  for x in [20, 30, 40] { draw(tab, [(x, 30), (x, 40)]) }
  for button in ["Undo", "Redo"] { tab.click(button) }
  tab.reload()
  expect chalk_left(tab) == "281.0 inches"
  tab.click("Rag")
  draw(tab, [(30, 35)])
  tab.reload()
  expect chalk_left(tab) == "294.0 inches"
  tab.click("Sweep")
  tab.reload()
  expect chalk_left(tab) == "320.0 inches"
}

test "a tab that slept through another's stroke doesn't save over it" {
  tab = open_game()
  tab.store(:local, "progress", `{"drawings":[["garret","40,40,888"]]}`, is_heard: false)
  draw(tab, [(20, 30), (20, 40)])
  tab.reload()
  expect chalk_left(tab) == "301.0 inches" and shows_chalk(tab, 40, 42)
}

test "no change to the floor loses a stroke that this tab hasn't heard of" {
  set_time_limit(120s)
  tab = open_game()
  for x in [20, 30] { draw(tab, [(x, 30)]) }
  tab.click("Undo")

  // The other tab's stroke comes first, so this tab's dot is no longer where it was in the list.
  tab.store(:local, "progress", `{"drawings":[["garret","40,40,888 20,30,"]]}`, is_heard: false)
  button = each("Chalk", "Rag", "Thumb", "Sweep", "Undo", "Redo")
  tab.click(button)
  if button is "Chalk" | "Rag" | "Thumb" { draw(tab, [(21, 30)]) }
  expected = if button == "Chalk" { "308.0 inches" } else { "311.0 inches" }
  expect chalk_left(tab) == expected
  tab.reload()
  expect chalk_left(tab) == expected and shows_chalk(tab, 40, 42)
}

test "a room that another tab has drawn in meanwhile has nothing to undo" {
  set_time_limit(120s)
  (first, second) = (open_game(), open_game())
  draw(first, [(40, 40), (40, 80)])
  first.click("Library")
  draw(first, [(60, 70)])
  draw(second, [(110, 50), (110, 60)])
  first.click("Garret")
  expect chalk_left(first) == "264.0 inches" and first.is_disabled("Undo")
  for button in ["Library", "Undo"] { first.click(button) }
  expect chalk_left(first) == "160.0 inches"
}

test "a tab comes back to another's drawing, even if it hasn't heard of it" {
  tab = open_game()
  for x in [20, 30] { draw(tab, [(x, 30)]) }
  for button in ["Undo", "Library"] { tab.click(button) }
  tab.store(:local, "progress", `{"drawings":[["garret","40,40,888"]]}`, is_heard: false)
  tab.click("Garret")
  expect chalk_left(tab) == "314.0 inches" and tab.is_disabled("Undo") and tab.is_disabled("Redo")
}

test "a sweep that couldn't be saved can be undone after a look at another room" {
  tab = open_game()
  draw(tab, [(20, 30)])
  tab.set_storage_full(true)
  for button in ["Sweep", "Library", "Garret"] { tab.click(button) }
  expect chalk_left(tab) == "320.0 inches"
  tab.click("Undo")
  expect chalk_left(tab) == "317.0 inches"
}

test "saved entries that can't be read are passed over, and the rest are kept" {
  set_time_limit(120s)
  tab = open_game()
  drawings = `"drawings":[["attic","40,40,888"],["library","60,70,6666666666 60,76,"]]`
  bests = `"best_arrivals":[["garret",-5],["study","x"],["library",400]]`
  tab.store(:local, "progress", `{"level":"library",` + "{drawings},{bests}}")
  tab.reload()
  expect chalk_left(tab) == "144.0 inches" and text_of(tab, "#best") == "Best: 360 + 40"
  for room in ["Study", "Garret"] {
    tab.click(room)
    expect tab.count(css("#best")) == 0
  }

  draw(tab, [(40, 40), (40, 80)])
  tab.reload()
  expect chalk_left(tab) == "277.0 inches"
  tab.click("Library (survived)")
  expect chalk_left(tab) == "144.0 inches" and text_of(tab, "#best") == "Best: 360 + 40"
}

test "the last entry that can be read counts, and the next save keeps the text that it replaces" {
  tab = open_game()
  drawings = `"drawings":[["garret","20,30,"],["garret","40,40,8888888888"],["garret",7]]`
  bests = `"best_arrivals":[["garret",100],["garret",90],["garret",-1]]`
  damaged = "\{{drawings},{bests}}"
  tab.store(:local, "progress", damaged)
  tab.reload()
  expect chalk_left(tab) == "307.0 inches" and text_of(tab, "#best") == "Best: 90"
  draw(tab, [(20, 20)])
  expect chalk_left(tab) == "304.0 inches" and tab.stored(:local, "progress.replaced") == damaged
}

test "saved text that isn't JSON gives a fresh start" {
  tab = open_game()
  cut_short = `{"level":"library","drawings":[["garret","40,40,888"]]`
  tab.store(:local, "progress", cut_short)
  tab.reload()
  draw(tab, [(20, 30)])
  expect chalk_left(tab) == "317.0 inches" and tab.stored(:local, "progress.unread") == cut_short
}

test "a save from before the Spare Room is still read, and the Spare Room is bare" {
  tab = open_game()
  drawings = `"drawings":[["garret","40,40,888"],["library","60,70,6666666666 60,76,"]]`
  tab.store(
    :local,
    "progress",
    `{"level":"library",` + drawings + `,"best_arrivals":[["library",400]]}`,
  )
  tab.reload()
  expect chalk_left(tab) == "144.0 inches" and text_of(tab, "#best") == "Best: 360 + 40"
  expect tab.count(css("[role=tab]")) == 7 and tab.is_visible("Peek at your master's notes")
  expect not tab.is_visible("Furnish")
  tab.click("Garret")
  expect chalk_left(tab) == "314.0 inches" and tab.count(css("#best")) == 0
  tab.click("Spare Room")
  expect tab.is_visible("Furnish")
  expect text_of(tab, "#score") == "88 of 360 minutes" and chalk_left(tab) == "320.0 inches"
  expect not tab.is_visible("Peek at your master's notes")
}
