import json
import test_tabs { BrowserTab, css, wait }
import ../rules/families { family, four_lines }
import ../rules/game { Game }
import ../rules/moves { wait_days }
import ../visits { look_at, open_game, open_page, save, save_elsewhere, saved_game }

with test_tabs

const field = css("#new-name")

fn on_jar(tab: BrowserTab) -> List<Text> { tab.texts(css(".portrait :is(h3, .source)")) }
fn in_book(tab: BrowserTab) -> List<Text> { tab.texts(css(".entries .row-link")) }

fn enter_name(tab: BrowserTab, typed: Str) {
  tab.type(field, typed)
  tab.press("enter")
}

fn rename_on_jar(tab: BrowserTab, name: Str, typed: Str) {
  look_at(tab, name)
  tab.click("Rename {name}")
  expect tab.value(field) == name
  enter_name(tab, typed)
}

test "a new name shows on the shelf, her jar, the book and her daughter's, and Edda hatches next" {
  var game = four_lines()
  tab = open_game(game)
  rename_on_jar(tab, "Agnes", " Sunny ")
  game.rename("Agnes", "Sunny")
  expect save(tab) == json.encode(game)
  expect tab.texts(css(".jar-label"))[0] == "Sunny {game.lines()[0].count()}"
  expect on_jar(tab)[0] == "Sunny"
  look_at(tab, "Clara")
  expect on_jar(tab) == ["Clara", "Daughter of Sunny × Berta"]
  for step in ["Stud book", "Family tree of Clara"] { tab.click(step) }
  expect in_book(tab) == ["Sunny", "Berta", "Clara", "Dido"]
  expect tab.texts(css("[aria-label^='Mother, '] .name")) == ["Sunny"]
  for step in ["Back to the fountain", "Hatch an egg from this jar"] { tab.click(step) }
  expect on_jar(tab)[0] == "Edda"
}

test "renaming a father leaves his cross and its eggs as they were" {
  tab = open_game(four_lines())
  rename_on_jar(tab, "Dido", "Finny")
  look_at(tab, "Clara")
  expect tab.is_visible("Hatch 1 of 2")
  expect tab.texts(css(".breeding option:checked")) == ["Cross with Finny"]
  tab.click("Hatch an egg from this jar")
  expect on_jar(tab) == ["Edda", "Daughter of Clara × Finny"]
}

test "a line whose jar has gone is renamed in the book, and that outlasts a reload and an era" {
  set_time_limit(120s)
  tab = open_game(four_lines())
  look_at(tab, "Dido")
  for step in ["Empty jar", "Empty it", "Stud book", "Family tree of Dido", "Rename Dido"] {
    tab.click(step)
  }

  enter_name(tab, "Old Carp")
  expect tab.texts(css(".relative .name")) == ["Old Carp"]
  tab.click("Back to the fountain")
  look_at(tab, "Clara")
  tab.type(css(".chances select"), "2031: heat and fish")
  expect tab.texts(css(".chances li"))[3] == "Old Carp 50%"
  tab.reload()
  tab.click("Stud book")
  expect in_book(tab) == ["Agnes", "Berta", "Clara", "Old Carp"]

  var game = saved_game(tab)
  wait_days(edit game, 360 - game.censuses.size)
  save_elsewhere(tab, game)
  for step in ["Back to the fountain", "Return in 2199", "Leave them", "Stud book"] {
    tab.click(step)
  }

  expect in_book(tab) == ["Old Carp", "Clara", "Berta", "Agnes"]
}

test "a rename that's refused, cancelled or the same changes nothing, and sixteen letters will do" {
  set_time_limit(120s)
  game = four_lines()
  tab = open_game(game)
  look_at(tab, "Berta")
  for (typed, reason) in [
    ("", "A name needs at least one character that isn't a space."),
    ("   ", "A name needs at least one character that isn't a space."),
    ("Abcdefghijklmnopq", "A name can have at most 16 characters."),
  ] {
    rename_on_jar(tab, "Berta", typed)
    expect tab.texts(css(".renaming [role=alert]")) == [reason] and tab.value(field) == typed
    tab.click("Cancel")
  }

  tab.click("Rename Berta")
  tab.type(field, "Salty")
  tab.press("escape")
  tab.click("Rename Berta")
  tab.press("enter")
  expect tab.count(css("dialog")) == 0 and on_jar(tab)[0] == "Berta"
  expect save(tab) == json.encode(game)

  rename_on_jar(tab, "Berta", "Abcdefghijklmnopq")
  enter_name(tab, "Abcdefghijklmnop")
  expect tab.count(css("dialog")) == 0 and on_jar(tab)[0] == "Abcdefghijklmnop"
}

test "a name that looks like markup is shown as it was typed" {
  tab = open_game(four_lines())
  rename_on_jar(tab, "Berta", "<b>zoë</b>")
  expect on_jar(tab)[0] == "<b>zoë</b>"
  tab.click("Stud book")
  expect in_book(tab)[1] == "<b>zoë</b>"
  for step in ["Back to the fountain", "Empty jar"] { tab.click(step) }
  expect tab.is_visible("Empty <b>zoë</b>'s jar?")
}

test "the advice takes up a new name at once, with no capital of its own" {
  var game = four_lines()
  wait_days(edit game, 230 - game.censuses.size)
  for from in [2, 3] { game.bring_males(2, from) }
  tab = open_game(game)
  words = "will lay resting eggs once her jar is crowded or hungry."
  expect tab.texts(css(".advice")) == ["2031 brings heat and fish. Clara {words}"]
  rename_on_jar(tab, "Clara", "élan")
  expect tab.texts(css(".advice")) == ["2031 brings heat and fish. élan {words}"]
}

test "no days pass while a name is being typed, and they go on afterward" {
  key = each("enter", "escape")
  tab = open_page()
  for step in [
    "Take a core at spot 3",
    "Hatch an egg from 1950",
    "Let the water in",
    "Rename Agnes",
  ] {
    tab.click(step)
  }

  tab.type(field, "Sunny")
  wait(3s)
  expect tab.texts(css(".date")) == ["Spring 2027, day 1"]
  tab.press(key)
  wait(2100ms)
  expect tab.texts(css(".date")) == ["Spring 2027, day 3"]
}

test "the keyboard renames a line on her jar and in the book, and Escape leaves the book open" {
  tab = open_game(four_lines())
  tab.press_in("Rename Agnes", "enter")
  for key in ["j", "o", "enter"] { tab.press(key) }
  expect tab.is_focused("Rename jo")

  tab.press_in("Stud book", "enter")
  tab.press_in("Family tree of Berta", "enter")
  for key in ["tab", "enter", "x", "escape"] { tab.press(key) }
  expect tab.is_focused("Rename Berta")
  for key in ["enter", "b", "o", "enter"] { tab.press(key) }
  expect tab.is_focused("Rename bo") and in_book(tab) == ["jo", "bo", "Clara", "Dido"]
}

test "the book has one Rename, which is whole and beside the chosen line, on a laptop or a phone" {
  tab = open_game(four_lines())
  tab.resize(each(1366, 320), 768)
  tab.click("Stud book")
  expect tab.count(css(".entries .rename")) == 0
  for name in ["Agnes", "Clara"] { tab.click("Family tree of {name}") }
  expect tab.texts(css("tr:has(.rename) .row-link")) == ["Clara"]
  expect not tab.overflows_horizontally(css(".entries :has(> .line)"))
  tab.click(css(".entries .rename"))
  box = tab.bounding_box(css(".renaming"))
  expect tab.value(field) == "Clara" and box.x >= 0.0 and box.y + box.height <= 768.0
}

test "a rename keeps what another tab did meanwhile, and still finds her once her jar has gone" {
  var game = four_lines()
  tab = open_game(game)
  tab.click("Rename Agnes")
  game.empty_jar(0)
  expect game.hatch_from_jar(2) == 0
  game.rename("Edda", "Agnes")
  save_elsewhere(tab, game, is_heard: each(true, false))
  enter_name(tab, "Sunny")
  game.rename("Agnes", "Sunny")
  expect save(tab) == json.encode(game)
}

test "a new fountain forgets the names" {
  tab = open_game(four_lines())
  rename_on_jar(tab, "Agnes", "Sunny")
  for step in [
    "How to play",
    "Start a new fountain",
    "Start over",
    "Take a core at spot 3",
    "Hatch an egg from 1950",
  ] {
    tab.click(step)
  }

  expect on_jar(tab)[0] == "Agnes"
}

// Five names of sixteen letters, some of them as wide as letters come. Agnes's males visit Clara.
fn with_long_names() -> Game {
  var game = family()
  for (line, name) in [
    ("Agnes", "WWWWWWWWWWWWWWWW"), ("Berta", "Abcdefghijklmnop"), ("Clara", "MMMMMMMMMMMMMMMM"),
    ("Dido", "Wilhelminamarion"), ("Edda", "WMWMWMWMWMWMWMWM"),
  ] {
    game.rename(line, name)
  }

  game.bring_males(2, 0)
  game
}

fn expect_to_fit(tab: BrowserTab, parts: [Text]) {
  expect parts.filter(part => tab.overflows_horizontally(css(part))) == []
}

test "with five long names nothing scrolls sideways, and only the shelf and the tree cut one" {
  set_time_limit(120s)
  tab = open_game(with_long_names())
  tab.resize(each(320, 660, 770, 1366), 768)
  fathers = css(".breeding select")
  one_line = tab.bounding_box(fathers).height
  tab.click(css("[role=tab]:nth-child(3)"))
  expect tab.has_text(css(".advice"), "WMWMWMWMWMWMWMWM can bear it")
  expect_to_fit(tab, ["html", ".advice", ".bench", "[role=tab]", ".portrait", ".chances"])
  box = tab.bounding_box(fathers)
  expect box.width > 350.0 or box.height > one_line

  for control in ["Empty jar", "Rename MMMMMMMMMMMMMMMM"] {
    tab.click(control)
    expect_to_fit(tab, ["dialog", "dialog h2"])
    tab.click("Cancel")
  }

  for step in ["Stud book", "Family tree of MMMMMMMMMMMMMMMM"] { tab.click(step) }
  expect_to_fit(tab, [
    "html",
    "dialog",
    ".entries",
    ".entries :has(> .line)",
    ".entries :has(> .origin)",
    ".entries :has(> .gene)",
    ".family-tree",
    ".relative:last-child",
  ])
}

test "the spaces inside a name are shown as they were typed" {
  tab = open_game(four_lines())
  tab.resize(1366, 768)
  rename_on_jar(tab, "Dido", "a b")
  narrow = tab.bounding_box(css(".portrait h3")).width
  rename_on_jar(tab, "a b", "a     b")
  expect tab.bounding_box(css(".portrait h3")).width > narrow + 15.0
}
