import json
import test_tabs { BrowserTab, css, wait }
import ../rules/families { breed, family, test_line }
import ../rules/game { Game }
import ../rules/players { played }
import ../rules/saves { older_save }
import ../visits { open_game, open_page, save }

with test_tabs

// Flora is Clara × Edda, and has been tested for heat. Her grandmothers' jars have been emptied.
fn three_generations() -> Game {
  var game = family(days_before: 2)
  for slot in [0, 3] { game.empty_jar(slot) }
  _ = breed(edit game, "Clara", "Edda")
  test_line(edit game, "Flora", [:heat])
  game
}

fn open_book(game: Game) -> BrowserTab {
  tab = open_game(game)
  tab.click("Stud book")
  tab
}

fn names(tab: BrowserTab) -> List<Text> { tab.texts(css(".entries .row-link")) }

fn of_line(tab: BrowserTab, name: Str, part: Str) -> List<Text> {
  tab.texts(css("tr:has([aria-label='Family tree of {name}']) {part}"))
}

test "the book lists the shelf and then the rest, with their parents, scores and copies" {
  tab = open_book(three_generations())
  expect names(tab) == ["Flora", "Berta", "Clara", "Edda", "Dido", "Agnes"]
  expect tab.texts(css(".origin")) == [
    "Clara × Edda", "Layer of 1950", "Agnes × Berta", "Dido × Berta", "Layer of 1660",
    "Layer of 1540",
  ]
  expect tab.count(css(".in-jar")) == 4
  expect of_line(tab, "Flora", ".copies") == ["8 and 0–1", "2–7 and 0–2", "0–9 and 0–9"]
  expect of_line(tab, "Agnes", ".score") == ["tested 8", "tested 0", "untested"]
  expect of_line(tab, "Edda", ".score") == ["worked out 1", "worked out 7", "untested"]
}

test "a tree goes back to the grandparents, and no further" {
  var game = three_generations()
  _ = breed(edit game, "Flora", "Berta")
  tab = open_book(game)
  tab.click("Family tree of Flora")
  expect tab.texts(css(".relative .name"))
    == ["Flora", "Clara", "Agnes", "Berta", "Edda", "Dido", "Berta"]
  expect tab.texts(css("[aria-label='Father, Edda'] [aria-label='Mother, Dido'] .score"))
    == ["tested 0", "tested 7", "untested"]
  tab.click("Family tree of Greta")
  expect tab.texts(css(".relative .name")) == ["Greta", "Flora", "Clara", "Edda", "Berta"]
}

test "the book and its trees give the nicknames, and keep apart the lines that share one" {
  var game = three_generations()
  for (line, name) in [("Agnes", "Twin"), ("Dido", "Twin"), ("Flora", "Agnes"), ("Edda", "eddy")] {
    game.rename(line, name)
  }

  tab = open_book(game)
  expect names(tab) == ["Agnes", "Berta", "Clara", "eddy", "Twin", "Twin"]
  expect tab.texts(css(".origin"))[..4]
    == ["Clara × eddy", "Layer of 1950", "Twin × Berta", "Twin × Berta"]
  expect of_line(tab, "Twin", ".tested") == ["tested 0", "tested 7", "tested 8", "tested 0"]
  tab.click("Family tree of Agnes")
  expect tab.attribute(css(".family-tree"), "aria-label") == "Agnes's family tree"
  expect tab.texts(css(".relative .name"))
    == ["Agnes", "Clara", "Twin", "Berta", "eddy", "Twin", "Berta"]
  expect tab.texts(css("[aria-label='Father, eddy'] [aria-label='Mother, Twin'] .score"))
    == ["tested 0", "tested 7", "untested"]
}

test "no days pass while the book is open, and it's empty at first" {
  tab = open_page()
  tab.click("Let the water in")
  tab.click("Stud book")
  expect tab.has_text(css("dialog"), "No line has hatched yet.")
  wait(3s)
  tab.click("Back to the fountain")
  wait(1100ms)
  expect tab.texts(css(".date")) == ["Spring 2027, day 2"]
}

test "the entries outlast an era and a reload, but not a new fountain" {
  set_time_limit(120s)
  tab = open_game(played(2, :breed, 360))
  tab.click("Return in 2199")
  tab.click("Leave them")
  tab.reload()
  tab.click("Stud book")
  expect names(tab)
    == ["Ines", "Hilda", "Greta", "Flora", "Edda", "Dido", "Clara", "Berta", "Agnes"]
  for step in [
    "Back to the fountain",
    "How to play",
    "Start a new fountain",
    "Start over",
    "Stud book",
  ] {
    tab.click(step)
  }

  expect names(tab) == [] and tab.has_text(css("dialog"), "No line has hatched yet.")
}

test "an older save's book has just its jars, and names the parents who have gone" {
  var game = family()
  test_line(edit game, "Clara", [:heat])
  for slot in [0, 1, 3, 4] { game.empty_jar(slot) }
  tab = open_page()
  tab.store(:local, "fountain", older_save(game))
  tab.reload()
  tab.click("Stud book")
  expect names(tab) == ["Clara"] and of_line(tab, "Clara", ".copies")[0] == "8 and 0–8"
  tab.click("Family tree of Clara")
  expect tab.texts(css(".parents .name")) == ["Agnes", "Berta"]
  expect tab.count(css(".parents .score")) == 0 and tab.count(css(".no-entry")) == 2
}

test "the keyboard opens the book, draws a tree and closes it again, and the game is untouched" {
  game = three_generations()
  tab = open_game(game)
  tab.press_in("Stud book", "enter")
  for _ in 0..6 {
    if not tab.is_focused("Family tree of Berta") { tab.press("tab") }
  }

  tab.press("enter")
  expect tab.texts(css(".relative .name")) == ["Berta"]
  tab.press("escape")
  expect tab.is_focused("Stud book") and save(tab) == json.encode(game)
}

test "the book and a whole tree fit a phone" {
  tab = open_book(three_generations())
  tab.resize(320, 700)
  tab.click("Family tree of Flora")
  for part in ["html", "dialog", ".entries", ".family-tree"] {
    expect not tab.overflows_horizontally(css(part))
  }

  tree = tab.bounding_box(css(".family-tree"))
  expect tree.x + tree.width <= 320.0 and tree.y + tree.height <= 700.0
}
