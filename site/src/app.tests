import json
import test_tabs { css, wait }
import ./rules/players { played }
import ./visits { look_at, open_game, open_page }

with test_tabs

test "README.md's example earns both stars in the first hard summer, whichever threat it brings" {
  set_time_limit(240s)
  (seed, threat, year) = each((4, "heat", 1540), (2, "fish", 1660), (8, "salt", 1755))
  tab = open_game(Game(u32(seed)))
  test_button = css(".tolerance.{threat} button", text: "Test 3 fleas")
  expect tab.texts(css(".forecast"))[1] == threat
  for spot in [3, 10] { tab.click("Take a core at spot {spot}") }
  for layer in [year, 1950] { tab.click("Hatch an egg from {layer}") }

  tab.click("Let the water in")
  wait(9100ms)
  tab.click("Pause")
  expect tab.texts(css(".date")) == ["Spring 2027, day 10"]
  look_at(tab, "Agnes")
  tab.click(test_button)
  score = tab.texts(css(".tolerance b"))
  tab.type("Father of the resting eggs", "Cross with Berta")
  tab.click("Play")
  wait(20100ms)
  tab.click("Pause")
  tab.click(css("button", text: "Hatch 1 of 3"))
  expect tab.texts(css(".portrait :is(h3, .kin)")) == ["Clara", "Child of both"]

  tab.click("Fast")
  wait(8s)
  expect tab.texts(css(".story-card h2")) == ["The descendants came through"]
  tab.click(test_button)
  expect tab.texts(css(".tolerance b")) == score
  for step in ["Begin spring", css(".release"), "Fast"] { tab.click(step) }
  wait(16s)
  expect tab.texts(css(".date")) == ["Winter 2028"]
  expect tab.texts(css(".story-card h2")) == ["The descendants came through"]
  expect tab.count(css(".story-card .won")) == 2
}

test "a reload finds the game as it was, and paused" {
  set_time_limit(120s)
  tab = open_page()
  tab.click("Take a core at spot 3")
  tab.click("Hatch an egg from 1950")
  tab.click("Let the water in")
  wait(9100ms)
  tab.click("Pause")
  before = tab.screen()
  tab.click("Play")
  tab.reload()
  wait(2s)
  expect tab.screen() == before
}

test "an egg that has hatched in one tab is gone from another" {
  (first, second) = (open_page(), open_page())
  first.click("Take a core at spot 3")
  for tab in [first, second, first] { tab.click("Hatch an egg from 1950") }
  expect second.texts(css(".jar-label")) == ["Agnes 1", "Berta 1", "Clara 1", "Empty", "Empty"]
  expect not second.is_visible("Hatch an egg from 1950")
}

test "the game can be played when its save is damaged, or there's no room to save" {
  tab = open_page()
  tab.store(:local, "fountain", "\{\"seed\":")
  tab.reload()
  tab.set_storage_full(true)
  tab.click("Let the water in")
  wait(3100ms)
  expect tab.texts(css(".date")) == ["Spring 2027, day 4"]
}

const unreadable =
  "Your saved fountain can't be read. Your next move will replace it with this one."

test "a player whose save is damaged is told that this isn't her fountain" {
  tab = open_page()
  expect not tab.is_visible(unreadable)
  tab.store(:local, "fountain", "\{\"seed\":")
  tab.reload()
  expect tab.is_visible(unreadable)
}

test "whatever is wrong with a save, the page says so, and its text is kept" {
  (sound, damaged) = each(
    (`"seed"`, `"newer_seed"`),
    (`"year":1540`, `"year":1999`),
    (`"stage":"buried"`, `"stage":"frozen"`),
    (`"year_number":1`, `"year_number":7`),
  )

  game = played(4, :breed, 1)
  text = json.encode(game).replace(sound, damaged)
  tab = open_game(game)
  tab.store(:local, "fountain", text)
  expect tab.is_visible(unreadable)
  tab.click("Feed")
  expect not tab.is_visible(unreadable) and tab.stored(:local, "fountain.unread") == text
}

test "the page fits a phone, and the clock stays in reach at the bench" {
  tab = open_game(played(2, :breed, 272))
  tab.resize(360, 740)
  look_at(tab, "Ines")
  tab.click("Test for salt")
  expect not tab.overflows_horizontally(css("html"))
  expect 0.0 <= tab.bounding_box("Pause").y < 100.0
}

test "each tip is on a control that the keyboard reaches" {
  tab = open_game(played(4, :breed, 1))
  expect tab.count(css(".study [data-tip]")) > 0

  // The forecast's tips only name its icons, as the summers with one threat do in plain sight.
  mouse_only = "[data-tip]:not(button, input, select, .threats, :has(input[data-tip]))"
  expect tab.texts(css(mouse_only)) == []
}
