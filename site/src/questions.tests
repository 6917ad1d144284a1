// A question is left open in one window while the game goes on in another.
import json
import test_tabs { BrowserTab, css, wait }
import ./rules/families { four_lines }
import ./rules/game { Game }
import ./rules/moves { wait_days }
import ./rules/players { played }
import ./visits { open_game, open_page, save, save_elsewhere }

with test_tabs

const replaced = "The fountain that you were asked about has been replaced, so nothing was changed."

// Both windows show a game in which Agnes is called Sunny. The first is asking about her.
fn asking_about_sunny(control: Str) -> (BrowserTab, BrowserTab) {
  var game = four_lines()
  game.rename("Agnes", "Sunny")
  (first, second) = (open_game(game), open_page())
  first.click(control)
  if control == "Rename Sunny" { first.type(css("#new-name"), "Old") }
  (first, second)
}

test "an answer about Sunny is refused once another window has started a new fountain" {
  set_time_limit(120s)
  (control, answer) = each(("Empty jar", "Empty it"), ("Rename Sunny", "Rename her"))
  (first, second) = asking_about_sunny(control)
  for step in ["How to play", "Start a new fountain", "Start over"] { second.click(step) }

  // The reason is the same whether or not that fountain has an Agnes of its own.
  has_agnes = each(true, false)
  if has_agnes {
    for step in ["Take a core at spot 3", "Hatch an egg from 1950"] { second.click(step) }
  }

  before = save(second)
  question = first.texts(css("dialog h2"))
  first.click(answer)
  expect first.texts(css(".jar-label"))[0] == if has_agnes { "Agnes 1" } else { "Empty" }
  expect save(first) == before
  expect first.is_visible(replaced) and question[0].contains("Sunny")
}

test "it goes through if the other window has only passed days" {
  set_time_limit(120s)
  (control, answer, shown) =
    each(("Empty jar", "Empty it", "Empty"), ("Rename Sunny", "Rename her", "Old"))
  (first, second) = asking_about_sunny(control)
  before = save(second)
  second.click("Play")
  wait(2100ms)
  expect save(second) != before
  first.click(answer)
  expect second.texts(css(".jar-label"))[0].starts_with(shown)
}

// Every question that the page asks, with the button that says yes.
table Question   | yes: Str {
  empty_jar      | "Empty it"
  change_males   | "Change them"
  rename_on_jar  | "Rename her"
  rename_in_book | "Rename her"
  leave_era      | "Leave them"
  start_over     | "Start over"
}

fn game_for(question: Question) -> Game {
  if question == :leave_era { played(2, :breed, 360) } else { four_lines() }
}

fn ask(tab: BrowserTab, question: Question) {
  steps: List<Text> = match question {
    :empty_jar => ["Empty jar"]
    :change_males => [css("[role=tab]", showing: "Clara")]
    :rename_on_jar => ["Rename Agnes"]
    :rename_in_book => ["Stud book", "Family tree of Agnes", css(".entries .rename")]
    :leave_era => ["Return in 2199"]
    :start_over => ["How to play", "Start a new fountain"]
  }

  for step in steps { tab.click(step) }
  if question == :change_males { tab.type("Father of the resting eggs", "Berta") }
  if question is :rename_on_jar | :rename_in_book { tab.type(css("#new-name"), "Old") }
}

test "each answer acts on the fountain that it was about, and on no other, however alike" {
  set_time_limit(240s)
  (question, is_heard) = (each(Question.all), each(true, false))
  game = game_for(question)
  (asked, twin) = (json.encode(game), json.encode(game).replace(`"seed":2,`, `"seed":3,`))
  tab = open_game(game)
  ask(tab, question)
  tab.store(:local, "fountain", twin, is_heard: is_heard)
  tab.click(question.yes)
  expect save(tab) == twin and tab.is_visible(replaced)

  tab.store(:local, "fountain", asked)
  tab.reload()
  ask(tab, question)
  tab.click(question.yes)
  expect save(tab) != asked and not tab.is_visible(replaced)
}

test "a yes to leaving one era doesn't leave the next, which another window has played" {
  set_time_limit(120s)
  var game = game_for(:leave_era)
  tab = open_game(game)
  ask(tab, :leave_era)
  game.begin_next_era()
  wait_days(edit game, each(0, 360))
  save_elsewhere(tab, game)
  tab.click("Leave them")
  expect save(tab) == json.encode(game)
  expect tab.is_visible("You've already left that era, so nothing was changed.")
}

test "a new fountain can be started when the save is damaged, or there's no room to save" {
  set_time_limit(120s)
  tab = open_game(four_lines())
  if each(true, false) { tab.set_storage_full(true) } else { tab.store(:local, "fountain", "\{") }
  ask(tab, :start_over)
  tab.click("Start over")
  expect tab.texts(css(".date")) == ["Dry since 1950"] and tab.count(css("dialog")) == 0
}
