import test_tabs { BrowserTab, css, wait }
import ../rules/game { Game }
import ../rules/moves { hatch_from, pass_days }
import ../rules/players { played }
import ../visits { look_at, open_game, open_page }

with test_tabs

fn brood(tab: BrowserTab) -> Text { tab.texts(css(".study .brood"))[0] }

test "a hatchling has to multiply and be tested before any of her line is released" {
  set_time_limit(120s)
  tab = open_page()
  tab.click("Take a core at spot 3")
  tab.click("Hatch an egg from 1950")
  tab.click("Let the water in")
  expect tab.texts(css(".jar-label")) == ["Agnes 1", "Empty", "Empty", "Empty", "Empty"]
  expect tab.texts(css(".source")) == ["From an egg laid in 1950"]
  expect tab.is_disabled("Test for heat") and tab.is_disabled("Release")
  wait(14s)
  tab.click("Pause")
  expect tab.texts(css(".jar-label"))[0] == "Agnes 20"
  expect tab.texts(css(".study .gauges > *"))
    == ["Crowding 100%", "Food 100%", "Laying resting eggs"]
  expect tab.is_visible("Test a line before you release it.")

  tab.click("Test for heat")
  tab.click("Test for salt")
  expect tab.texts(css(".study .gauges > *")) == ["Crowding 70%", "Food 100%", "Cloning"]
  tab.click("Release 13 fleas")
  expect tab.texts(css(".jar-label"))[0] == "Agnes 1"
  expect tab.is_visible("One flea has to stay behind to keep the line going.")
}

test "a sixth egg stays asleep until a jar has been emptied, which asks first" {
  tab = open_page()
  for spot in [3, 4] { tab.click("Take a core at spot {spot}") }
  for _ in 0..6 { tab.click("Hatch an egg from 1950") }
  expect tab.is_visible("Every jar is in use. Empty one first.")
  expect tab.texts(css(".egg-count"))[0] == "1 egg"

  look_at(tab, "Berta")
  tab.click("Empty jar")
  tab.click("Cancel")
  expect tab.texts(css(".jar-label"))[1] == "Berta 1"
  tab.click("Empty jar")
  tab.click("Empty it")
  tab.click("Hatch an egg from 1950")
  expect tab.texts(css(".jar-label")) == ["Agnes 1", "Flora 1", "Clara 1", "Dido 1", "Edda 1"]
}

test "an unfed jar lays resting eggs while a fed one clones, until it's fed again" {
  set_time_limit(120s)
  tab = open_page()
  tab.click("Take a core at spot 3")
  for _ in 0..2 { tab.click("Hatch an egg from 1950") }
  tab.click("Feed")
  tab.click("Let the water in")
  wait(8s)
  expect brood(tab) == "Laying resting eggs" and tab.is_visible("Berta 1")
  expect not tab.is_disabled("Hatch an egg from this jar")
  look_at(tab, "Agnes")
  expect brood(tab) == "Cloning" and tab.is_checked("Feed")
  expect tab.is_disabled("Hatch an egg from this jar")
  look_at(tab, "Berta")
  tab.click("Feed")
  expect brood(tab) == "Cloning"
}

test "a cross gives a child of both, even if the father's jar is emptied meanwhile" {
  set_time_limit(120s)
  tab = open_page()
  for spot in [3, 4] { tab.click("Take a core at spot {spot}") }
  for year in [1660, 1950] { tab.click("Hatch an egg from {year}") }
  tab.type("Father of the resting eggs", "Agnes")
  look_at(tab, "Agnes")
  tab.click("Empty jar")
  tab.click("Empty it")
  look_at(tab, "Berta")
  expect tab.value("Father of the resting eggs") == "Agnes"

  tab.click("Let the water in")
  wait(22s)
  tab.click("Pause")
  tab.click("Hatch an egg from this jar")
  expect tab.texts(css(".portrait header :is(.kin, .source)"))
    == ["Child of both", "Daughter of Berta × Agnes"]

  look_at(tab, "Berta")
  expect tab.is_visible("Hatch 1 of 2")
  tab.type("Father of the resting eggs", "Berta")
  tab.click("Change them")
  expect tab.is_visible("No eggs yet")
}

test "each test shows the score that the egg was buried with" {
  set_time_limit(120s)
  var game = played(4, :watch, 1)
  game.take_core(2)
  id = game.fountain.mud.cored_from(1)[0]
  buried = copy game.fountain.mud.eggs[id].genes.from_mother
  tab = open_game(game)
  tab.click("Hatch an egg from 1540")
  tab.click("Fast")
  wait(4s)
  tab.click("Pause")
  expect tab.count(css(".tolerance b")) == 0
  for threat in ["salt", "fish", "heat"] { tab.click("Test for {threat}") }
  expect tab.texts(css(".tolerance b")) == ["{buried.heat}", "{buried.fish}", "{buried.salt}"]
  expect tab.count(css(".heat .lit")) == buried.heat
}

test "clicking about at random never breaks the page" {
  set_time_limit(240s)
  tab = open_game(played(2, :breed, 75))
  tab.run_random_steps(80)
  expect tab.is_visible("Sleepers in the Fountain")
}

// Agnes is being crossed with Berta, whose own jar has been emptied.
fn with_last_males(days: Int) -> Game {
  var game = played(4, :watch, 1)
  game.take_core(2)
  for layer in [1, 2] { hatch_from(edit game, layer) }
  game.bring_males(0, 1)
  game.empty_jar(1)
  pass_days(edit game, days)
  game
}

test "an arrow key in the list of fathers asks before it loses a cross's eggs or its last males" {
  (days, eggs) = each((0, "No eggs yet"), (22, "Hatch 1 of 3"))
  tab = open_game(with_last_males(days))
  tab.press_in("Father of the resting eggs", "up")
  expect tab.texts(css(".breeding option")) == ["Her own males", "Cross with Berta"]
  tab.click("Cancel")
  expect tab.value("Father of the resting eggs") == "Berta" and tab.is_visible(eggs)
}

test "males whose own line is still on the bench are changed with no question" {
  var game = with_last_males(0)
  game.bring_males(0, hatch_from(edit game, 5))
  tab = open_game(game)
  expect tab.value("Father of the resting eggs") == "Clara"
  tab.type("Father of the resting eggs", "Agnes")
  expect tab.count(css("dialog")) == 0 and tab.value("Father of the resting eggs") == "Agnes"
}

test "the keyboard gets the warning about hunger that the mouse does" {
  warning = "Hunger brings resting eggs, but no clones will replace those who grow old"
  tab = open_game(with_last_males(0))
  tab.press_in("Father of the resting eggs", "shift+tab")
  wait(1s)
  expect tab.is_focused("Feed") and tab.is_visible(warning)
  tab.press("tab")
  tab.hover(css(".breeding label"))
  wait(1s)
  expect tab.is_visible(warning)
}

test "a hatchling's jar says what her tests and her release are waiting for" {
  tab = open_game(Game(4))
  expect tab.texts(css(".advice"))
    == ["Each gold speck in the mud is a living egg. The deeper it lies, the longer it has slept."]
  for step in ["Take a core at spot 3", "Hatch an egg from 1540"] { tab.click(step) }
  expect tab.texts(css(".tolerance button")) == List.filled(3, "Needs 4 fleas")
  expect tab.is_disabled("Release")
  expect tab.texts(css(".why-not")) == ["Fleas can only be released while the fountain runs."]
  tab.click("Let the water in")
  expect tab.is_disabled("Release")
  expect tab.texts(css(".why-not")) == ["Test a line before you release it."]
}
