// What a question was asked about. Another window may start a new fountain before it's answered,
// and the lines there hatch with the same names.
import ./game { Game }
import ./genes { Year }
import ./refusal { Refusal }

// A fountain is known by its seed, and an era by its home year.
pub type Subject { pub readonly seed: u32, pub readonly era: Year }

pub fn Subject.new(game: Game) -> Subject {
  claim result.seed == game.seed and result.era == game.home_year()

  Subject { seed: game.seed, era: game.home_year() }
}

pub fn Subject.check_fountain(self, game: Game) {
  claim succeeds == (game.seed == @seed)

  if game.seed != @seed { fail Refusal.other_fountain }
}

pub fn Subject.check_era(self, game: Game) {
  claim succeeds == (game.seed == @seed and game.home_year() == @era)

  @check_fountain(game)
  if game.home_year() != @era { fail Refusal.other_era }
}
