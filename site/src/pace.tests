import test_tabs { css, wait }
import ./rules/players { played }
import ./visits { open_game, open_page, save, save_elsewhere }

with test_tabs

test "the days pass only while the fountain runs and the game isn't paused" {
  set_time_limit(120s)
  tab = open_page()
  wait(3s)
  expect tab.texts(css(".date")) == ["Dry since 1950"]
  tab.click("Let the water in")
  wait(3100ms)
  expect tab.texts(css(".date")) == ["Spring 2027, day 4"]
  tab.click("Pause")
  wait(5s)
  tab.click("Fast")
  wait(5100ms)
  expect tab.texts(css(".date")) == ["Summer 2027, day 24"]
  wait(20s)
  expect tab.texts(css(".date")) == ["Winter 2027"]
}

test "no days pass while the help is open, and starting over asks first" {
  tab = open_page()
  tab.click("Let the water in")
  tab.click("How to play")
  wait(3s)
  tab.click("Start a new fountain")
  tab.click("Cancel")
  tab.click("Back to the fountain")
  wait(1100ms)
  expect tab.texts(css(".date")) == ["Spring 2027, day 2"]
  tab.click("How to play")
  tab.click("Start a new fountain")
  tab.click("Start over")
  expect tab.texts(css(".date")) == ["Dry since 1950"]
}

test "no days pass while a question covers the Pause button, and they go on once it's answered" {
  tab = open_page()
  tab.click("Take a core at spot 3")
  tab.click("Hatch an egg from 1950")
  tab.click("Let the water in")
  tab.click("Empty jar")
  wait(3s)
  tab.click("Cancel")
  wait(1100ms)
  expect tab.texts(css(".date")) == ["Spring 2027, day 2"]
}

test "the days go on after a question whose jar has gone meanwhile" {
  var game = played(4, :breed, 1)
  tab = open_game(game)
  tab.click("Play")
  tab.click("Empty jar")
  game.empty_jar(0)
  save_elsewhere(tab, game)
  wait(3s)
  tab.click("Cancel")
  wait(1100ms)
  expect tab.texts(css(".date")) == ["Spring 2027, day 3"]
}

test "no days pass while the tab is hidden" {
  tab = open_page()
  tab.click("Let the water in")
  tab.hide()
  wait(30s)
  tab.show()
  wait(2100ms)
  expect tab.texts(css(".date")) == ["Spring 2027, day 3"]
}

test "two tabs that are both set going share one fountain, and one clock" {
  set_time_limit(120s)
  (first, second) = (open_page(), open_page())
  first.click("Let the water in")
  second.click("Fast")
  wait(14100ms)
  expect first.texts(css(".date")) == ["Autumn 2027, day 57"]
  wait(1s)
  expect first.texts(css(".date")) == ["Winter 2027"]
  expect first.texts(css(".story-card p")) == second.texts(css(".story-card p"))
}

test "Pause stops the days, even if another window had set them going" {
  (first, second) = (open_page(), open_page())
  first.click("Let the water in")
  wait(2100ms)
  second.click("Pause")
  wait(3s)
  expect second.texts(css(".date")) == ["Spring 2027, day 3"]
}

// A move can't be overwritten by a day if the days have stopped before it's made.
test "as soon as a player touches one window, no other saves anything" {
  set_time_limit(120s)
  (first, second) = (open_game(played(4, :breed, 1)), open_page())
  for touch in ["pointer", "key", "key in a dialog"] {
    if touch == "key in a dialog" { second.click("How to play") }
    first.click("Fast")
    wait(600ms)
    if touch == "pointer" {
      second.point_at(css("h1"), 5.0, 5.0)
      second.pointer_down()
    } else {
      second.key_down("shift")
    }

    saved = save(second)
    wait(1s)
    expect save(second) == saved
    expect first.is_visible("Paused. Click to go on.")
    if touch == "pointer" { second.pointer_up() } else { second.key_up("shift") }
  }

  // Each touch came after two days.
  expect second.texts(css(".date")) == ["Spring 2027, day 8"]
}
