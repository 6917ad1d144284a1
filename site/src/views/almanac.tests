import test_tabs { BrowserTab, TestColor, css, wait }
import ../rules/players { played }
import ../visits { open_game, open_page }

with test_tabs

fn counts(tab: BrowserTab) -> List<Int> {
  tab.texts(css(".census b")).map(text => text.to_int() else panic("it isn't a number"))
}

test "released fleas are counted as ancestors, and crowd the fountain" {
  set_time_limit(120s)
  tab = open_page()
  expect counts(tab) == [0, 0, 0]
  for spot in [3, 4] { tab.click("Take a core at spot {spot}") }
  tab.click("Hatch an egg from 1660")
  tab.click("Let the water in")
  wait(14s)
  tab.click("Pause")
  descendants = counts(tab)[0]
  tab.click("Test for fish")
  in_jar = tab.texts(css(".jar-label small"))[0].to_int() else panic("it isn't a number")
  poured = in_jar - 1
  tab.click("Release {poured} fleas")
  expect counts(tab) == [descendants, 0, poured]
  expect tab.texts(css(".almanac .gauge"))[0] == "Crowding {(descendants + poured) * 2 / 3}%"
}

test "the calm summer earns two stars, and then nobody is ready for the next" {
  set_time_limit(120s)
  tab = open_page()
  tab.click("Let the water in")
  tab.click("Fast")
  wait(10s)
  alive = counts(tab)[0]
  expect tab.texts(css(".readiness")) == ["{alive} of {alive} can bear the summer of 2027"]
  expect tab.count(css(".summers .stars")) == 0
  wait(2s)
  expect tab.attribute(css(".summers .stars"), "aria-label") == "2 of 2 stars"
  expect tab.texts(css(".readiness")) == ["0 of {counts(tab)[0]} can bear the summer of 2028"]
}

test "the forecast gives each year's own threats" {
  game = played(2, :watch, 0)
  expect game.summers[1].fish == 7 and game.summers[2].salt == 7 and game.summers[4].salt == 0
  tab = open_game(game)
  expect tab.texts(css(".year")) == ["2027", "2028", "2029", "2030", "2031", "2032"]
  expect tab.texts(css(".forecast"))
    == ["calm", "fish", "salt", "heat", "heat and fish", "heat, fish and salt"]
}

// The chart's color on that day of the era, a share of the way up.
fn chart_color(tab: BrowserTab, day: Int, share: F64) -> TestColor {
  box = tab.bounding_box(css("#chart"))
  height = box.height - 1.0
  tab.color_at(css("#chart"), box.width * F64(day) / 360.0, height * (1.0 - share))
}

test "the chart shows descendants giving way to the ancestors who were released" {
  game = played(0, :release_ancestors, 120)
  most = F64(game.censuses.map(day => day.total()).max() else 0)
  expect most > 160.0  // So the busiest day sets the scale.
  tab = open_game(game)
  wait(2s)
  (blue, gold) =
    (TestColor { r: 165, g: 236, b: 240, a: 255 }, TestColor { r: 255, g: 207, b: 112, a: 255 })
  expect chart_color(tab, 50, 20.0 / most) == blue
  autumn = F64(game.censuses[111].total())
  expect chart_color(tab, 112, (autumn - 15.0) / most) == gold
  expect chart_color(tab, 112, (autumn + 15.0) / most).a == 0
  expect chart_color(tab, 130, 20.0 / most).a == 0
}

test "on a phone, the last summer's three threats and their level fit its column, on one line" {
  tab = open_game(played(2, :breed, 360))
  tab.resize(each(320, 360, 390), 700)
  last = ".summers li:last-child"
  column = tab.bounding_box(css(last))
  parts = tab.bounding_boxes(css("{last} .threats > :not(.forecast)"))
  expect parts.size == 4
  for part in parts {
    expect part.x + part.width <= column.x + column.width and part.y < parts[0].y + parts[0].height
  }
}
