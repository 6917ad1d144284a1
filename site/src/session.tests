// The rules are proved of a Game. These check that the page makes the move that was asked for, and
// no other, by making it on a plain Game too and comparing that with the save.
import test_tabs { BrowserTab, css, wait }
import ./rules/moves { hatch_from, pass_days }
import ./visits { look_at, open_game, save_elsewhere, saved_game }

with test_tabs

// Agnes, Berta and Clara hatched from different layers, that many days into the first year.
fn with_three_lines(days: Int) -> Game {
  var plain = Game(4)
  plain.begin_year()
  plain.take_core(2)
  for layer in [1, 2, 5] { hatch_from(edit plain, layer) }
  pass_days(edit plain, days)
  plain
}

test "each control acts on the jar that's under the lens, and on nothing else" {
  set_time_limit(120s)
  var plain = with_three_lines(22)
  tab = open_game(plain)
  look_at(tab, "Berta")
  tab.click("Test for fish")
  plain.run_test(1, :fish)
  expect saved_game(tab) == plain
  tab.click(css(".release"))
  _ = plain.release(1)
  expect saved_game(tab) == plain
  tab.click("Feed")
  plain.set_fed(1, false)
  expect saved_game(tab) == plain
  tab.click("Hatch an egg from this jar")
  _ = plain.hatch_from_jar(1)
  expect saved_game(tab) == plain

  // The hatchling is now under the lens.
  tab.type("Father of the resting eggs", "Clara")
  plain.bring_males(3, 2)
  expect saved_game(tab) == plain
  tab.click("Empty jar")
  tab.click("Empty it")
  plain.empty_jar(3)
  expect saved_game(tab) == plain
}

test "a year on the page is sixty of the game's days, and nothing else" {
  set_time_limit(120s)
  var plain = with_three_lines(0)
  plain.set_fed(2, false)
  tab = open_game(plain)
  tab.click("Fast")
  wait(16s)
  pass_days(edit plain, 60)
  expect saved_game(tab) == plain
}

test "a tab that still shows an egg can't hatch it once another tab has" {
  var plain = with_three_lines(0)
  tab = open_game(plain)
  hatch_from(edit plain, 5)
  save_elsewhere(tab, plain, is_heard: false)
  tab.click("Hatch an egg from 1950")
  expect tab.is_visible("That egg isn't there to hatch.")
  expect saved_game(tab) == plain
}

test "a yes to emptying one line's jar spares the line that another tab has put there" {
  var plain = with_three_lines(0)
  tab = open_game(plain)
  tab.click("Empty jar")
  plain.empty_jar(0)
  expect hatch_from(edit plain, 5) == 0
  save_elsewhere(tab, plain, is_heard: false)
  tab.click("Empty it")
  expect saved_game(tab) == plain
}

test "choosing a father whose jar another tab has emptied is refused, and the cross stays" {
  var plain = with_three_lines(0)
  plain.bring_males(0, 1)
  tab = open_game(plain)
  plain.empty_jar(2)
  save_elsewhere(tab, plain, is_heard: false)
  tab.type("Father of the resting eggs", "Clara")
  expect saved_game(tab).jars[0]?.visitors?.name == "Berta"
  expect tab.is_visible("That line is no longer on the bench.")
}

test "no control of a line that has gone acts on the line that has taken her jar" {
  set_time_limit(120s)
  var plain = with_three_lines(22)
  for slot in [0, 1] { plain.run_test(slot, :heat) }
  shown = copy plain

  // Dido is as ready for each move as Agnes was.
  plain.empty_jar(0)
  expect plain.hatch_from_jar(1) == 0
  pass_days(edit plain, 22)
  plain.run_test(0, :heat)

  tab = open_game(shown)
  var acted = List<Text>()
  for control in ["Test for fish", "Feed", "father", "Hatch an egg from this jar", "release"] {
    save_elsewhere(tab, shown)
    save_elsewhere(tab, plain, is_heard: false)
    match control {
      "father" => tab.type("Father of the resting eggs", "Clara")
      "release" => tab.click(css(".release"))
      else => tab.click(control)
    }

    if saved_game(tab) != plain { acted.push(control) }
    tab.click(css("[role=tab]:first-child"))
  }

  expect acted == []
}
