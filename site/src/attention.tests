// Where the page scrolls to after a core or a hatching.
import test_tabs { BrowserTab, css, wait }
import ./rules/families { four_lines }
import ./rules/players { played }
import ./visits { look_at, open_game, open_page }

with test_tabs

test "taking a core on a laptop shows the cores, and leaves the advice in view" {
  var game = played(2, :breed, each(0, 360))
  game.begin_next_era()
  tab = open_game(game)
  tab.resize(1366, 768)
  tab.click("Take a core at spot 16")
  wait(1s)
  (header, advice) = (tab.bounding_box(css(".page > header")), tab.bounding_box(css(".advice")))
  tray = tab.bounding_box(css("#tray"))
  expect header.y + header.height <= advice.y + 0.5
  expect advice.y + advice.height <= tray.y and tray.y + tray.height <= 768.5
}

// The header, the advice, her jar on the shelf and her name are each clear of the one before.
fn expect_hatchling_in_view(tab: BrowserTab, name: Str) {
  wait(1s)
  expect tab.texts(css(".portrait h3")) == [name]
  var bottom = 0.0
  for part in [".page > header", ".advice", "[role=tab][aria-selected=true]", ".portrait h3"] {
    box = tab.bounding_box(css(part))
    expect bottom <= box.y + 0.5
    bottom = box.y + box.height
  }

  expect bottom <= 768.0
}

test "hatching an egg just after a core on a laptop shows the advice, her jar and her name" {
  tab = open_page()
  tab.resize(1366, 768)
  tab.click("Take a core at spot 3")
  wait(1s)
  tab.click("Hatch an egg from {each(1950, 1540)}")
  expect_hatchling_in_view(tab, "Agnes")
}

test "so does hatching one from a jar" {
  tab = open_game(four_lines())
  tab.resize(1366, 768)
  look_at(tab, "Clara")
  tab.click("Take a core at spot 3")
  wait(1s)
  tab.click("Hatch an egg from this jar")
  expect_hatchling_in_view(tab, "Edda")
}

test "on a phone, where nothing covers the jars, the cores stay put as an egg hatches" {
  tab = open_page()
  tab.resize(320, 700)
  tab.click("Take a core at spot 3")
  wait(1s)
  before = tab.bounding_box(css("#tray")).y
  tab.click("Hatch an egg from 1950")
  wait(1s)
  expect tab.bounding_box(css("#tray")).y == before
}

test "a hatching scrolls to the top at just the widths that have two columns" {
  (width, has_two_columns) = each((980, false), (981, true))
  tab = open_page()
  tab.resize(width, 600)
  tab.click("Take a core at spot 3")
  wait(1s)
  before = tab.bounding_box(css("#tray")).y
  tab.click("Hatch an egg from 1950")
  wait(1s)
  expect (tab.bounding_box(css("#tray")).y != before) == has_two_columns
}
