// Names that are written from right to left.
import test_tabs { BrowserTab, css }
import ../rules/families { four_lines }
import ../rules/game { Game }
import ../rules/samples { outside_isolates }
import ../visits { open_game, save_elsewhere }

with test_tabs

fn looking_at_clara(game: Game) -> BrowserTab {
  tab = open_game(game)
  tab.resize(1366, 768)
  tab.click(css("[role=tab]:nth-child(3)"))
  tab.type(css(".chances select"), "2032: heat, fish and salt")
  tab
}

// The width of Dido's chance, and how far it is from the right of its box.
fn place_of_chance(tab: BrowserTab) -> (F64, F64) {
  expect tab.texts(css(".chances li:last-child b")) == ["0–50%"]
  (box, chance) = (
    tab.bounding_box(css(".chances li:last-child")),
    tab.bounding_box(css(".chances li:last-child b")),
  )
  (chance.width.round(), (box.x + box.width - chance.x - chance.width).round())
}

test "a chance is drawn in one piece, to the right of a name that runs the other way" {
  set_time_limit(120s)
  var game = four_lines()
  tab = looking_at_clara(game)
  beside_dido = place_of_chance(tab)
  for typed in [
    "ليلى",
    "שרה",
    "שרה 2",
    "١٢",
    "\u{202e}Dido",
    "a\u{2067}ש",
    "a\u{2069}ש",
    "a\u{2029}ש",
  ] {
    game.rename("Dido", typed)
    save_elsewhere(tab, game)
    expect place_of_chance(tab) == beside_dido
  }
}

const name = "שרה"

// She's in an isolate wherever she's named, unless she has one of these boxes to herself.
fn expect_set_apart(tab: BrowserTab) {
  alone = tab.texts(css(".name, .portrait h3, .row-link")).count(text => text == name)
  shown = (tab.texts(css("body")) + tab.texts(css("option"))).join(" ")
  expect outside_isolates(shown).contains("□")
  expect outside_isolates(shown).split_text(name).list().size - 1 == alone
}

test "on every screen, such a name is set apart from the words around it" {
  set_time_limit(120s)
  var game = four_lines()
  for jar in game.lines() { game.rename(jar.name, name) }
  tab = looking_at_clara(game)
  expect tab.texts(css(".source")).map(outside_isolates) == ["Daughter of □ × □"]
  expect_set_apart(tab)
  tab.type("Father of the resting eggs", "Her own males")
  expect_set_apart(tab)
  for step in [
    "Cancel",
    "Empty jar",
    "Cancel",
    "Stud book",
    css("tbody tr:nth-child(3) .row-link"),
    css(".entries .rename"),
  ] {
    tab.click(step)
    expect_set_apart(tab)
  }

  expect tab.texts(css(".origin")).map(outside_isolates)[2] == "□ × □"
  expect tab.value(css("#new-name")) == name
}
