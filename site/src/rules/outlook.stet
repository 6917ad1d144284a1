// Where a summer stands in its own year, and which line should be released for it.
import ./game { Game }
import ./genes { Levels }
import ./jar { Jar, fleas_per_test }
import ./prospects { Prospect }

// This many suited fleas are enough to refill the fountain.
const good_start = 12

// A living line that's worth two stars is known to bear those threats.
pub fn has_heir_for(bench: [Prospect], threats: Levels) -> Bool {
  claim result == any line in bench { line.is_heir and line.is_known_to_bear(threats) }

  bench.any(line => line.is_heir and line.is_known_to_bear(threats))
}

// That summer's last week has had a day with under forty fleas.
spec fn has_thin_day(game: Game, summer: Int) -> Bool {
  any at, day in game.censuses {
    summer * 60 + 37 <= at < summer * 60 + 44 and day.descendants + day.mixed + day.ancestors < 40
  }
}

pub fn is_provided_for(game: Game, bench: [Prospect], summer: Int) -> Bool {
  // From summer's first day it takes forty fleas, and nothing provides for a summer that's lost.
  claim if result {
    game.count_ready(summer) >= if game.day < 20 { 12 } else { 40 }
  }

  claim if result { not has_thin_day(game, summer) }

  // However many ancestors there are, they don't make up for a line that's worth two stars.
  claim if result and has_heir_for(bench, game.summers[summer]) {
    game.fountain.water.fleas.count(flea => {
      flea.genes.newest_root >= game.home_year() and flea.genes.can_bear(game.summers[summer])
    }) >= if game.day < 20 { 12 } else { 40 }
  }

  needs_heirs = has_heir_for(bench, game.summers[summer])
  suited = if needs_heirs { count_ready_heirs(game, summer) } else { game.count_ready(summer) }
  summer + 1 == game.year_number and suited >= good_start
}

fn count_ready_heirs(game: Game, summer: Int) -> Size {
  (threats, home) = (game.summers[summer], game.home_year())
  game.fountain.water.fleas.count(
    flea => flea.genes.can_bear(threats) and flea.genes.kin(home) != :ancestor
  )
}

// An heir is worth waiting for. Only a summer that has begun, and is short of fleas of any kind,
// takes an ancestor who is ready sooner.
pub fn line_to_release(game: Game, bench: [Prospect], summer: Int) -> Prospect? {
  claim (result is none) == not bench.any(line => line.is_known_to_bear(game.summers[summer]))
  claim if result is some(line) { line.is_known_to_bear(game.summers[summer]) }
  claim if game.day < 20 and has_heir_for(bench, game.summers[summer]) { result?.is_heir == true }

  (threats, is_spring) = (game.summers[summer], game.season() == :spring)
  can_wait = is_spring or game.count_ready(summer) >= good_start
  needs_heir = can_wait and has_heir_for(bench, threats)
  bench
    .filter(line => line.is_known_to_bear(threats) and (line.is_heir or not needs_heir))
    .min_by(line => {
      is_slow = if is_spring { is_too_new(line.jar) } else { not has_fleas_to_spare(line.jar) }
      (is_slow, not line.is_heir, not line.jar.is_fed, -line.sure.total())
    })
}

fn is_too_new(jar: Jar) -> Bool { jar.tested.is_empty() and jar.count() <= fleas_per_test }

// She has them for a release, or for the test that has to come first.
fn has_fleas_to_spare(jar: Jar) -> Bool { jar.count() > 1 and not is_too_new(jar) }
