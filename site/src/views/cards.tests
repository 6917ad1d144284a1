import test_tabs { css, wait }
import ../visits { open_page }

with test_tabs

test "winter stops the clock and reports on the year, and a neglected summer is lost" {
  tab = open_page()
  tab.click("Let the water in")
  tab.click("Fast")
  wait(16s)
  expect tab.texts(css(".story-card h2")) == ["The descendants came through"]
  expect tab.is_disabled("Play")
  tab.click("Begin spring")
  expect tab.texts(css(".date")) == ["Spring 2028, day 1"]
  tab.click("Fast")
  wait(16s)
  expect tab.texts(css(".story-card h2")) == ["The fountain fell silent"]
  expect tab.has_text(css(".tally"), "had 0 fleas at its lowest")
}
