import test_tabs { BrowserTab, TestColor, css, wait }
import ../art/layout { ripple }
import ../art/pen { noise }
import ../art/strata { egg_x }
import ../rules/game { Game }
import ../rules/players { played }
import ../visits { open_game }

with test_tabs

// `x` and `y` are in the picture's own units, of which it's 960 wide.
fn color(tab: BrowserTab, canvas: Str, x: F64, y: F64) -> TestColor {
  scale = tab.bounding_box(css(canvas)).width / 960.0
  tab.color_at(css(canvas), x * scale, y * scale)
}

test "the red mud of 1540 is drawn under the green of 1660, and that under the gray of 1755" {
  tab = open_game(Game(4))
  wait(2s)
  [red, green, gray] =
    [602.0, 574.0, 546.0].map(y => color(tab, "#courtyard", 67.0, y)) else panic("there are three")
  expect red.r > red.g + 40 and green.g > green.r + 8 and gray.b > gray.r + 8
}

test "the button over an egg takes that egg out of the picture" {
  game = Game(4)
  id = game.fountain.mud.eggs.find_where(egg => egg.layer == 1) else panic("1540 has no eggs")
  x = egg_x(id, game.fountain.mud.eggs[id])
  y = 588.0 + 28.0 * (0.25 + 0.5 * noise(id, 2)) + ripple(x)
  tab = open_game(game)
  wait(2s)
  expect color(tab, "#courtyard", x, y) == TestColor { r: 255, g: 223, b: 158, a: 255 }

  scale = tab.bounding_box(css(".scene")).width / 960.0
  tab.point_at(css(".scene"), x * scale, y * scale)
  tab.pointer_down()
  tab.pointer_up()
  wait(2s)
  expect color(tab, "#courtyard", x, y).r < 150
  expect tab.is_visible("Hatch an egg from 1540")
}

test "the basin is empty while it's dry, and its water turns green once nobody grazes it" {
  set_time_limit(120s)
  tab = open_game(Game(4))
  wait(2s)
  expect color(tab, "#pool", 70.0, 210.0).a == 0
  tab.close()

  for (days, is_green) in [(55, false), (104, true)] {
    later = open_game(played(4, :watch, days))
    wait(2s)
    water = color(later, "#pool", 70.0, 210.0)
    expect (water.g > water.b + 30) == is_green
    later.close()
  }
}

test "a spot's tip says how many eggs a core there brings up" {
  game = Game(4)
  count = game.fountain.mud.eggs.count(egg => egg.column == 2)
  tab = open_game(game)
  tab.hover("Take a core at spot 3")
  wait(1s)
  expect tab.is_visible("Take a core: {count} eggs here")
  tab.click("Take a core at spot 3")
  expect tab.count(css(".sample i")) == count
}
