import test_tabs { css, wait }
import ../visits { open_page }

with test_tabs

test "a hatchling has to multiply and be tested before any of her line is released" {
  tab = open_page()
  tab.click("Take a core at spot 3")
  tab.click("Hatch an egg from 1950")
  tab.click("Let the water in")
  expect tab.texts(css(".jar-label")) == ["Agnes 1", "Empty", "Empty", "Empty", "Empty"]
  expect tab.texts(css(".source")) == ["From an egg laid in 1950"]
  expect tab.is_disabled("Test for heat") and tab.is_disabled("Release")
  wait(14s)
  tab.click("Pause")
  expect tab.texts(css(".jar-label"))[0] == "Agnes 20"
  expect tab.texts(css(".study .gauges > *"))
    == ["Crowding 100%", "Food 100%", "Laying resting eggs"]
  expect tab.is_visible("Test a line before you release it.")

  tab.click("Test for heat")
  tab.click("Test for salt")
  expect tab.texts(css(".study .gauges > *")) == ["Crowding 70%", "Food 100%", "Cloning"]
  tab.click("Release 13 fleas")
  expect tab.texts(css(".jar-label"))[0] == "Agnes 1"
  expect tab.is_visible("One flea has to stay behind to keep the line going.")
}

test "a sixth egg stays asleep until a jar has been emptied, which asks first" {
  tab = open_page()
  for spot in [3, 4] { tab.click("Take a core at spot {spot}") }
  for _ in 0..6 { tab.click("Hatch an egg from 1950") }
  expect tab.is_visible("Every jar is in use. Empty one first.")
  expect tab.texts(css(".egg-count"))[0] == "1 egg"

  tab.click(css("[role=tab]", showing: "Berta"))
  tab.click("Empty jar")
  tab.click("Cancel")
  expect tab.texts(css(".jar-label"))[1] == "Berta 1"
  tab.click("Empty jar")
  tab.click("Empty it")
  tab.click("Hatch an egg from 1950")
  expect tab.texts(css(".jar-label")) == ["Agnes 1", "Flora 1", "Clara 1", "Dido 1", "Edda 1"]
}
