import json
import test_tabs { css, wait }
import ./rules/players { played }
import ./visits { look_at, open_game, open_page, save, save_elsewhere }

with test_tabs

test "the days pass only while the fountain runs and the game isn't paused" {
  set_time_limit(120s)
  tab = open_page()
  wait(3s)
  expect tab.texts(css(".date")) == ["Dry since 1950"]
  tab.click("Let the water in")
  wait(3100ms)
  expect tab.texts(css(".date")) == ["Spring 2027, day 4"]
  tab.click("Pause")
  wait(5s)
  tab.click("Fast")
  wait(5100ms)
  expect tab.texts(css(".date")) == ["Summer 2027, day 24"]
  wait(20s)
  expect tab.texts(css(".date")) == ["Winter 2027"]
}

test "a reload finds the game as it was, and paused" {
  set_time_limit(120s)
  tab = open_page()
  tab.click("Take a core at spot 3")
  tab.click("Hatch an egg from 1950")
  tab.click("Let the water in")
  wait(9100ms)
  tab.click("Pause")
  before = tab.screen()
  tab.click("Play")
  tab.reload()
  wait(2s)
  expect tab.screen() == before
}

test "an egg that has hatched in one tab is gone from another" {
  (first, second) = (open_page(), open_page())
  first.click("Take a core at spot 3")
  for tab in [first, second, first] { tab.click("Hatch an egg from 1950") }
  expect second.texts(css(".jar-label")) == ["Agnes 1", "Berta 1", "Clara 1", "Empty", "Empty"]
  expect not second.is_visible("Hatch an egg from 1950")
}

test "the game can be played when its save is damaged, or there's no room to save" {
  tab = open_page()
  tab.store(:local, "fountain", "\{\"seed\":")
  tab.reload()
  tab.set_storage_full(true)
  tab.click("Let the water in")
  wait(3100ms)
  expect tab.texts(css(".date")) == ["Spring 2027, day 4"]
}

const unreadable =
  "Your saved fountain can't be read. Your next move will replace it with this one."

test "a player whose save is damaged is told that this isn't her fountain" {
  tab = open_page()
  expect not tab.is_visible(unreadable)
  tab.store(:local, "fountain", "\{\"seed\":")
  tab.reload()
  expect tab.is_visible(unreadable)
}

test "whatever is wrong with a save, the page says so, and its text is kept" {
  (sound, damaged) = each(
    (`"seed"`, `"newer_seed"`),
    (`"year":1540`, `"year":1999`),
    (`"stage":"buried"`, `"stage":"frozen"`),
    (`"year_number":1`, `"year_number":7`),
  )

  game = played(4, :breed, 1)
  text = json.encode(game).replace(sound, damaged)
  tab = open_game(game)
  tab.store(:local, "fountain", text)
  expect tab.is_visible(unreadable)
  tab.click("Feed")
  expect not tab.is_visible(unreadable) and tab.stored(:local, "fountain.unread") == text
}

test "no days pass while the help is open, and starting over asks first" {
  tab = open_page()
  tab.click("Let the water in")
  tab.click("How to play")
  wait(3s)
  tab.click("Start a new fountain")
  tab.click("Cancel")
  tab.click("Back to the fountain")
  wait(1100ms)
  expect tab.texts(css(".date")) == ["Spring 2027, day 2"]
  tab.click("How to play")
  tab.click("Start a new fountain")
  tab.click("Start over")
  expect tab.texts(css(".date")) == ["Dry since 1950"]
}

test "no days pass while a question covers the Pause button, and they go on once it's answered" {
  tab = open_page()
  tab.click("Take a core at spot 3")
  tab.click("Hatch an egg from 1950")
  tab.click("Let the water in")
  tab.click("Empty jar")
  wait(3s)
  tab.click("Cancel")
  wait(1100ms)
  expect tab.texts(css(".date")) == ["Spring 2027, day 2"]
}

test "the days go on after a question whose jar has gone meanwhile" {
  var game = played(4, :breed, 1)
  tab = open_game(game)
  tab.click("Play")
  tab.click("Empty jar")
  game.empty_jar(0)
  save_elsewhere(tab, game)
  wait(3s)
  tab.click("Cancel")
  wait(1100ms)
  expect tab.texts(css(".date")) == ["Spring 2027, day 3"]
}

test "the page fits a phone, and the clock stays in reach at the bench" {
  tab = open_game(played(2, :breed, 272))
  tab.resize(360, 740)
  look_at(tab, "Ines")
  tab.click("Test for salt")
  expect not tab.overflows_horizontally(css("html"))
  expect 0.0 <= tab.bounding_box("Pause").y < 100.0
}

test "no days pass while the tab is hidden" {
  tab = open_page()
  tab.click("Let the water in")
  tab.hide()
  wait(30s)
  tab.show()
  wait(2100ms)
  expect tab.texts(css(".date")) == ["Spring 2027, day 3"]
}

test "two tabs that are both set going share one fountain, and one clock" {
  set_time_limit(120s)
  (first, second) = (open_page(), open_page())
  first.click("Let the water in")
  second.click("Fast")
  wait(14100ms)
  expect first.texts(css(".date")) == ["Autumn 2027, day 57"]
  wait(1s)
  expect first.texts(css(".date")) == ["Winter 2027"]
  expect first.texts(css(".story-card p")) == second.texts(css(".story-card p"))
}

test "each tip is on a control that the keyboard reaches" {
  tab = open_game(played(4, :breed, 1))
  expect tab.count(css(".study [data-tip]")) > 0

  // The forecast's tips only name its icons, as the summers with one threat do in plain sight.
  mouse_only = "[data-tip]:not(button, input, select, .threats, :has(input[data-tip]))"
  expect tab.texts(css(mouse_only)) == []
}

test "Pause stops the days, even if another window had set them going" {
  (first, second) = (open_page(), open_page())
  first.click("Let the water in")
  wait(2100ms)
  second.click("Pause")
  wait(3s)
  expect second.texts(css(".date")) == ["Spring 2027, day 3"]
}

// A move can't be overwritten by a day if the days have stopped before it's made.
test "as soon as a player touches one window, no other saves anything" {
  set_time_limit(120s)
  (first, second) = (open_game(played(4, :breed, 1)), open_page())
  for touch in ["pointer", "key", "key in a dialog"] {
    if touch == "key in a dialog" { second.click("How to play") }
    first.click("Fast")
    wait(600ms)
    if touch == "pointer" {
      second.point_at(css("h1"), 5.0, 5.0)
      second.pointer_down()
    } else {
      second.key_down("shift")
    }

    saved = save(second)
    wait(1s)
    expect save(second) == saved
    expect first.is_visible("Paused. Click to go on.")
    if touch == "pointer" { second.pointer_up() } else { second.key_up("shift") }
  }

  // Each touch came after two days.
  expect second.texts(css(".date")) == ["Spring 2027, day 8"]
}
