import test_tabs { css, wait }
import ../rules/players { Style, played }
import ../visits { open_game, open_page }

with test_tabs

test "winter stops the clock and reports on the year, and a neglected summer is lost" {
  set_time_limit(120s)
  tab = open_page()
  tab.click("Let the water in")
  tab.click("Fast")
  wait(16s)
  expect tab.texts(css(".story-card h2")) == ["The descendants came through"]
  expect tab.is_disabled("Play")
  tab.click("Begin spring")
  expect tab.texts(css(".date")) == ["Spring 2028, day 1"]
  tab.click("Fast")
  wait(16s)
  expect tab.texts(css(".story-card h2")) == ["The summer was too much for them"]
  expect tab.has_text(css(".tally"), "had 0 fleas at its lowest")
}

test "a summer that only ancestors lived through earns one star, and its report adds up" {
  game = played(0, :release_ancestors, 120)
  week = game.censuses[97..104]
  lowest = week.map(day => day.ancestors + day.mixed + day.descendants).min() else 0
  heirs = week.map(day => day.mixed + day.descendants).min() else 0
  laid = game.fountain.mud.eggs.count(egg => game.fountain.mud.layers[egg.layer].year == 2028)
  expect heirs < 40 <= lowest

  tab = open_game(game)
  expect tab.texts(css(".story-card h2")) == ["The ancestors held the fountain"]
  expect tab.count(css(".story-card .won")) == 1
  expect tab.has_text(css(".tally"), "had {lowest} fleas at its lowest, and {heirs} who")
  expect tab.texts(css(".laid"))[0].starts_with("{laid} new eggs lie under the ice.")
  forecast = tab.texts(css(".forecast"))[2]
  expect tab.has_text(css(".laid"), "Next summer brings {forecast}.")
}

test "winter's report gives both counts, and what a star needs only if one was missed" {
  (days, tally) = each(
    (60, "119 fleas at its lowest, and 119 who were descendants or children of both."),
    (
      120,
      "0 fleas at its lowest, and 0 who were descendants or children of both. Each count needs 40 for its star.",
    ),
  )

  tab = open_game(played(0, :watch, days))
  expect tab.texts(css(".tally")) == ["Summer's last week had {tally}"]
}

test "the ending's title goes by the era's stars, and the advice says that it's over" {
  (seed, style, stars, title) = each(
    (0, Style.watch, 2, "A thin, dark layer"),
    (0, Style.release_ancestors, 5, "The fountain remembers you"),
    (0, Style.breed, 10, "A rich seam in the mud"),
    (2, Style.breed, 12, "Not one summer was lost"),
  )

  tab = open_game(played(u32(seed), style, 360))
  expect tab.texts(css(".story-card :is(h2, .score)")) == [title, "{stars} of 12 stars"]
  expect tab.texts(css(".advice"))
    == ["The last summer is over. Your era's eggs now sleep in the mud with all the rest."]
}

test "the ending counts the era's stars and eggs, and the next era digs in the same mud" {
  game = played(2, :breed, 360)
  left = game.fountain.mud.eggs.filter(egg => egg.layer >= 6 and egg.stage == :buried)
  hardy = left.count(egg => {
    own = egg.genes.tolerance()
    min(own.heat, 7) + min(own.fish, 7) + min(own.salt, 7) >= 20
  })

  tab = open_game(game)
  expect tab.texts(css(".score")) == ["12 of 12 stars"]
  expect tab.has_text(css(".legacy"), "leaves {left.size} eggs asleep in the mud. {hardy} of them")
  tab.click("Return in 2199")
  tab.click("Leave them")
  expect tab.texts(css(".date")) == ["Dry since 2122"]
  expect tab.texts(css(".story-card p"))[0]
    .starts_with("Quiet years have made the water fleas soft once more.")
  expect tab.texts(css(".jar-label")).all(label => label == "Empty")
  tab.click("Take a core at spot 16")
  expect tab.texts(css(".slice b"))[..2] == ["2122 · The quiet years", "2032 · Your time"]
  tab.click("Hatch an egg from 2032")
  expect tab.texts(css(".portrait .kin")) == ["Ancestor"]
}

test "returning in a later era asks before it empties the jars" {
  tab = open_game(played(2, :breed, 360))
  tab.click("Return in 2199")
  expect tab.texts(css(".jar-label"))[1] == "Ines 18"
  tab.click("Cancel")
  expect tab.texts(css(".date")) == ["Winter 2032"]
  expect tab.texts(css(".jar-label"))[1] == "Ines 18"
}

test "eggs that a core has brought up no longer lie under the ice" {
  game = played(4, :watch, 60)
  laid = game.fountain.mud.eggs.filter(egg => egg.layer == 6)
  lifted = laid.count(egg => egg.column == 1)
  expect lifted > 0
  tab = open_game(game)
  tab.click("Take a core at spot 2")
  expect tab.texts(css(".laid"))[0].starts_with("{laid.size - lifted} new eggs lie under the ice.")
}
