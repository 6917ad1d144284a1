// A question is left open in one window while the game goes on in another.
import json
import test_tabs { BrowserTab, css, wait }
import ./rules/families { four_lines }
import ./rules/game { Game }
import ./visits { open_game, open_page }

with test_tabs

const replaced = "The fountain that you were asked about has been replaced, so nothing was changed."

fn save(tab: BrowserTab) -> Text {
  tab.stored(:local, "fountain") else panic("nothing is saved")
}

// Both windows show a game in which Agnes is called Sunny. The first is asking about her.
fn asking_about_sunny(control: Str) -> (BrowserTab, BrowserTab) {
  var game = four_lines()
  game.rename("Agnes", "Sunny")
  (first, second) = (open_game(game), open_page())
  first.click(control)
  if control == "Rename Sunny" { first.type(css("#new-name"), "Old") }
  (first, second)
}

test "an answer about Sunny is refused once another window has hatched a new fountain's Agnes" {
  set_time_limit(120s)
  (control, answer) = each(("Empty jar", "Empty it"), ("Rename Sunny", "Rename her"))
  (first, second) = asking_about_sunny(control)
  for step in [
    "How to play",
    "Start a new fountain",
    "Start over",
    "Take a core at spot 3",
    "Hatch an egg from 1950",
  ] {
    second.click(step)
  }

  before = save(second)
  question = first.texts(css("dialog h2"))
  first.click(answer)
  expect first.texts(css(".jar-label"))[0] == "Agnes 1" and save(first) == before
  expect first.is_visible(replaced) and question[0].contains("Sunny")
}

test "it goes through if the other window has only passed days" {
  set_time_limit(120s)
  (control, answer, shown) =
    each(("Empty jar", "Empty it", "Empty"), ("Rename Sunny", "Rename her", "Old"))
  (first, second) = asking_about_sunny(control)
  before = save(second)
  second.click("Play")
  wait(2100ms)
  expect save(second) != before
  first.click(answer)
  expect second.texts(css(".jar-label"))[0].starts_with(shown)
}
