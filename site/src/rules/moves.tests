// Moves that the tests of several files make on a game.
import ./game { Game, Slot }

// The days stop at winter, as they do on the page.
pub fn pass_days(edit game: Game, days: Int) {
  for _ in 0..days { game.pass_day() }
}

// These go on through any winter, by beginning each year as it comes.
pub fn wait_days(edit game: Game, days: Int) {
  for _ in 0..days {
    game.begin_year()
    game.pass_day()
  }
}

// Hatches the first of that layer's cored eggs, and returns her jar's place.
pub fn hatch_from(edit game: Game, layer: Size) -> ignorable Slot {
  game.hatch(game.fountain.mud.cored_from(layer)[0])
}
