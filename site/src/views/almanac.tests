import test_tabs { BrowserTab, css, wait }
import ../visits { open_page }

with test_tabs

fn counts(tab: BrowserTab) -> List<Int> {
  tab.texts(css(".census b")).map(text => text.to_int() else panic("it isn't a number"))
}

test "released fleas are counted as ancestors, and crowd the fountain" {
  tab = open_page()
  expect counts(tab) == [0, 0, 0]
  for spot in [3, 4] { tab.click("Take a core at spot {spot}") }
  tab.click("Hatch an egg from 1660")
  tab.click("Let the water in")
  wait(14s)
  tab.click("Pause")
  descendants = counts(tab)[0]
  tab.click("Test for fish")
  in_jar = tab.texts(css(".jar-label small"))[0].to_int() else panic("it isn't a number")
  poured = in_jar - 1
  tab.click("Release {poured} fleas")
  expect counts(tab) == [descendants, 0, poured]
  expect tab.texts(css(".almanac .gauge"))[0] == "Crowding {(descendants + poured) * 2 / 3}%"
}

test "the calm summer earns two stars, and then nobody is ready for the next" {
  tab = open_page()
  tab.click("Let the water in")
  tab.click("Fast")
  wait(10s)
  alive = counts(tab)[0]
  expect tab.texts(css(".readiness")) == ["{alive} of {alive} can bear the summer of 2027"]
  expect tab.count(css(".summers .stars")) == 0
  wait(2s)
  expect tab.attribute(css(".summers .stars"), "aria-label") == "2 of 2 stars"
  expect tab.texts(css(".readiness")) == ["0 of {counts(tab)[0]} can bear the summer of 2028"]
}
