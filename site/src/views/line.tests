import json
import test_tabs { BrowserTab, css }
import ../rules/families { family, four_lines, test_line }
import ../rules/game { Game }
import ../rules/players { played }
import ../visits { look_at, open_game, save }

with test_tabs

const picker = css(".chances select")

fn chances(tab: BrowserTab) -> List<Text> { tab.texts(css(".chances li")) }

fn open_at_clara(game: Game) -> BrowserTab {
  tab = open_game(game)
  look_at(tab, "Clara")
  tab
}

test "a jar shows each father's chance for the summer that's picked, and looking changes nothing" {
  game = family()
  tab = open_at_clara(game)
  expect tab.texts(css(".chances option")) == [
    "2028: fish",
    "2029: salt",
    "2030: heat",
    "2031: heat and fish",
    "2032: heat, fish and salt",
  ]
  expect chances(tab) == ["Her own males 0%", "Agnes 0%", "Berta 0%", "Dido 100%", "Edda 50%"]
  tab.type(picker, "2031: heat and fish")
  expect chances(tab) == ["Her own males 0%", "Agnes 0%", "Berta 0%", "Dido 50%", "Edda 25%"]
  tab.press_in(picker, "up")
  expect chances(tab)[0] == "Her own males 75%"
  tab.type(picker, "2032: heat, fish and salt")
  expect chances(tab)[4] == "Edda 0–25%"
  expect save(tab) == json.encode(game)
}

test "the summer is the next hard one, or else the last, until another is picked for this era" {
  var game = played(2, :breed, 360)
  tab = open_game(game)
  look_at(tab, "Ines")
  expect tab.value(picker) == "5"
  tab.type(picker, "2030: heat")
  expect tab.value(picker) == "3"
  tab.click("Return in 2199")
  tab.click("Leave them")
  tab.click("Hatch an egg from 1540")
  expect tab.value(picker) == "1"
}

test "a line's copies, tree and chance with her visitors outlast their jars and a reload" {
  set_time_limit(120s)
  var game = family()
  game.bring_males(2, 3)
  tab = open_game(game)
  for name in ["Agnes", "Berta", "Dido"] {
    look_at(tab, name)
    for step in ["Empty jar", "Empty it"] { tab.click(step) }
  }

  tab.reload()
  look_at(tab, "Clara")
  tab.type(picker, "2031: heat and fish")
  expect chances(tab) == ["Her own males 0%", "Edda 25%", "Dido 50%"]
  for step in ["Stud book", "Family tree of Clara"] { tab.click(step) }
  expect tab.texts(css(".copies"))[..2] == ["8 and 1", "2 and 0"]
  expect tab.texts(css(".parents .score"))
    == ["tested 8", "tested 0", "untested", "tested 1", "tested 2", "untested"]
}

test "a score that's worked out isn't shown as a test, and doesn't allow a release" {
  tab = open_at_clara(family())
  expect tab.texts(css(".tolerance .worked-out")) == ["worked out 8", "worked out 2"]
  expect tab.count(css(".tolerance .lit")) == 0 and tab.is_disabled("Release")
  tab.click("Test for heat")
  expect tab.texts(css(".tolerance b")) == ["8"] and tab.count(css(".release")) == 1
  expect tab.texts(css(".tolerance .worked-out")) == ["worked out 2"]
}

fn fully_tested() -> Game {
  var game = family(salt: 3)
  for name in ["Agnes", "Berta"] { test_line(edit game, name, [:salt]) }
  game
}

test "the shelf shows each jar's tested scores, and they fit a phone" {
  tab = open_at_clara(fully_tested())
  expect List.filled_by(5, i => tab.texts(css("[role=tab]:nth-child({i + 1}) .jar-scores > span")))
    == [
      ["heat 8", "fish 0", "salt 3"],
      ["heat 1", "fish 2", "salt 3"],
      [],
      ["heat 0", "fish 7"],
      [],
    ]
  tab.resize(320, 700)
  for part in ["html", ".bench", "[role=tab]:first-child", ".chances"] {
    expect not tab.overflows_horizontally(css(part))
  }
}

test "the shelf, a jar, its fathers and its questions all give the lines' nicknames" {
  var game = four_lines()
  for (line, name) in [("Agnes", "Sunny"), ("Berta", "Agnes"), ("Clara", "élan"), ("Dido", "Fin")] {
    game.rename(line, name)
  }

  tab = open_game(game)
  look_at(tab, "élan")
  expect tab.texts(css(".jar-label")).map(label => Text(label.cut(' ').0))
    == ["Sunny", "Agnes", "élan", "Fin", "Empty"]
  expect tab.texts(css(".portrait h3")) == ["élan"]
  expect tab.texts(css(".source")) == ["Daughter of Sunny × Agnes"]
  expect tab.texts(css(".breeding option"))
    == ["Her own males", "Cross with Sunny", "Cross with Agnes", "Cross with Fin"]
  expect chances(tab) == ["Her own males 0%", "Sunny 0%", "Agnes 0%", "Fin 100%"]
  tab.type("Father of the resting eggs", "Cross with Sunny")
  expect tab.is_visible("Change the males in élan's jar?")
  for step in ["Cancel", "Empty jar"] { tab.click(step) }
  expect tab.is_visible("Empty élan's jar?")
}

test "lines that share a name keep their own chances, and each control finds the right one" {
  var game = four_lines()
  for line in ["Agnes", "Berta", "Clara", "Dido"] { game.rename(line, "Twin") }
  tab = open_game(game)
  tab.click(css("[role=tab]:nth-child(3)"))
  expect chances(tab) == ["Her own males 0%", "Twin 0%", "Twin 0%", "Twin 100%"]
  tab.press_in("Father of the resting eggs", "up")
  tab.click("Change them")
  game.bring_males(2, 1)
  tab.click(css("[role=tab]:nth-child(4)"))
  for step in ["Empty jar", "Empty it"] { tab.click(step) }
  game.empty_jar(3)
  expect save(tab) == json.encode(game)
}
