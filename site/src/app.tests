import test_tabs { css, wait }
import ./visits { open_page }

with test_tabs

test "the days pass only while the fountain runs and the game isn't paused" {
  tab = open_page()
  wait(3s)
  expect tab.texts(css(".date")) == ["Dry since 1950"]
  tab.click("Let the water in")
  wait(3100ms)
  expect tab.texts(css(".date")) == ["Spring 2027, day 4"]
  tab.click("Pause")
  wait(5s)
  tab.click("Fast")
  wait(5100ms)
  expect tab.texts(css(".date")) == ["Summer 2027, day 24"]
  wait(20s)
  expect tab.texts(css(".date")) == ["Winter 2027"]
}
