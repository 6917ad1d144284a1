import test_tabs { css, wait }
import ../rules/moves { pass_days }
import ../rules/players { come_back, played }
import ../visits { open_game, open_page }

with test_tabs

test "the layers are listed newest first, and have nothing to hatch until a core is taken" {
  tab = open_page()
  expect tab.texts(css(".slice b")) == [
    "1950 · The quiet years", "1860 · The long drought", "1755 · The sea flood",
    "1660 · The abbot's carp", "1540 · The hot summers", "1410 · The first water",
  ]
  expect tab.count(css(".slice button")) == 0
  tab.click("Take a core at spot 3")

  // The top layer has 48 eggs, dealt over 16 columns.
  expect tab.texts(css(".egg-count"))[0] == "3 eggs"
  tab.click("Hatch an egg from 1950")
  expect tab.texts(css(".egg-count"))[0] == "2 eggs"
}

test "a second core in the same hole is refused and costs nothing, and a third is refused" {
  tab = open_page()
  tab.click("Take a core at spot 3")
  tab.click("Take a core at spot 3")
  expect tab.is_visible("No eggs lie under that spot. Try another.")
  expect tab.texts(css(".cores-left")) == ["1 core left this year"]
  tab.click("Take a core at spot 4")
  tab.click("Take a core at spot 5")
  expect tab.is_visible("You've taken this year's cores. You'll have more once winter is over.")
  expect tab.texts(css(".egg-count"))[0] == "6 eggs"
}

test "cores that are spent before the water comes in aren't promised back for that spring" {
  tab = open_page()
  for spot in [3, 4, 5] { tab.click("Take a core at spot {spot}") }
  expect tab.is_visible("You've taken this year's cores. You'll have more once winter is over.")
  tab.click("Let the water in")
  expect tab.texts(css(".date")) == ["Spring 2027, day 1"]
  expect tab.texts(css(".cores-left")) == ["0 cores left this year"]
}

test "a saved game's clues say which of its summers left eggs that can't bear them" {
  tab = open_game(come_back(0, :watch))
  expect tab.texts(css(".story small")) == [
    "Leaves and wishing coins",
    "Silt from a year of heat, fish and salt. Few of its eggs can bear that.",
    "Silt from a year of heat and fish. Few of its eggs can bear that.",
    "Silt from a year of fish. Few of its eggs can bear that.",
    "Silt from a year of salt. Few of its eggs can bear that.",
    "Silt from a year of heat. Few of its eggs can bear that.",
    "Silt from a year of calm",
    "Leaves and wishing coins",
    "Baked clay, a little salty",
    "Sea shells and a crust of salt",
    "Fish scales and small bones",
    "Olive pollen and fig seeds",
    "Mason's chips, and little else",
  ]

  tab.click("Hatch an egg from 2032")
  expect tab.texts(css(".source")) == ["From an egg laid in 2032"]
  expect tab.texts(css(".advice")) == [
    "2200 brings heat. Read the clues in your cores, and hatch an egg from a layer that knew heat.",
  ]
}

test "the longest clue can be read in full on a phone" {
  tab = open_game(come_back(0, :watch))
  tab.resize(320, 700)
  row = ".slice:nth-child(2)"
  words = css("{row} .story small")
  expect tab.has_text(words, "heat, fish and salt. Few of its eggs can bear that.")
  expect not tab.overflows_horizontally(words) and not tab.overflows_horizontally(css("#tray ol"))

  // It wraps, and stays clear of what's beside and below it.
  box = tab.bounding_box(words)
  expect 40.0 < box.height < tab.bounding_box(css("#tray ol")).height
  for neighbor in ["{row} .egg-count", "{row} button", "{row} + .slice"] {
    expect not box.overlaps(tab.bounding_box(css(neighbor)))
  }
}

test "a settling layer's clue loses its warning once enough hardy eggs have sunk" {
  set_time_limit(120s)
  var game = played(0, :watch, 60)
  for column in [0, 1] { game.take_core(column) }
  hardy = game.fountain.mud.eggs.find_where(
    egg => egg.stage == :cored and egg.genes.can_bear(game.summers[1])
  )
  slot = game.hatch(hardy else panic("no cored egg can bear heat"))
  game.begin_year()
  pass_days(edit game, 14)
  game.run_test(slot, :heat)
  _ = game.release(slot)
  game.take_core(game.fountain.mud.eggs[game.fountain.mud.eggs.size - 1].column)

  tab = open_game(game)
  expect tab.texts(css(".story small"))[0]
    == "Silt from a year of heat. Few of its eggs can bear that."
  tab.click("Fast")
  wait(12s)
  expect tab.texts(css(".story small"))[0] == "Silt from a year of heat"
}

test "a list of cores says so when it scrolls, and the keyboard reaches its oldest layer" {
  expect open_page().count(css(".more")) == 0
  tab = open_game(come_back(0, :watch))
  expect tab.texts(css(".more")) == ["13 layers. Scroll the list for the oldest, back to 1410."]
  tab.press_in(css("#tray ol"), "end")
  wait(1s)
  expect tab.bounding_box(css(".slice:last-child")).overlaps(tab.bounding_box(css("#tray ol")))
}
