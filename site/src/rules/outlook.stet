// Where a summer stands in its own year, and which line should be released for it. These are
// simple rules about today's counts, and no forecast.
import ./census { fleas_to_win, judging_starts }
import ./game { Game }
import ./genes { Levels }
import ./jar { Jar }
import ./prospects { Prospect }
import ./seasons { Season, autumn_starts, days_in_year }

// In spring, this many suited fleas are enough to refill the fountain.
const good_start = 12

fn fleas_needed(game: Game) -> Int {
  if game.season() == :spring { good_start } else { fleas_to_win }
}

// A living line that's worth two stars is known to bear those threats.
pub fn has_heir_for(bench: [Prospect], threats: Levels) -> Bool {
  claim result == any line in bench { line.is_heir and line.is_known_to_bear(threats) }

  bench.any(line => line.is_heir and line.is_known_to_bear(threats))
}

// That summer's last week has had a day with under forty fleas.
spec fn has_thin_day(game: Game, summer: Int) -> Bool {
  any at, day in game.censuses {
    summer * 60 + 37 <= at < summer * 60 + 44 and day.descendants + day.mixed + day.ancestors < 40
  }
}

pub fn is_lost(game: Game, summer: Int) -> Bool {
  claim result == has_thin_day(game, summer)

  // Once the summer is over, that's just when it has earned no star.
  claim if game.outcome(summer) is some(outcome) { result == (outcome.stars() == 0) }

  (year_starts, today) = (summer * days_in_year, game.censuses.size)
  week =
    game.censuses[min(year_starts + judging_starts, today)..min(year_starts + autumn_starts, today)]
  week.any(day => day.total() < fleas_to_win)
}

pub fn is_provided_for(game: Game, bench: [Prospect], summer: Int) -> Bool {
  // From summer's first day it takes forty fleas, and nothing provides for a summer that's lost.
  claim if result {
    game.count_ready(summer) >= if game.day < 20 { 12 } else { 40 }
  }

  claim if result { not has_thin_day(game, summer) }

  // However many ancestors there are, they don't make up for a line that's worth two stars.
  claim if result and has_heir_for(bench, game.summers[summer]) {
    game.fountain.water.fleas.count(flea => {
      flea.genes.newest_root >= game.home_year() and flea.genes.can_bear(game.summers[summer])
    }) >= if game.day < 20 { 12 } else { 40 }
  }

  (ready, heirs) = (game.count_ready(summer), count_ready_heirs(game, summer))
  suited = if has_heir_for(bench, game.summers[summer]) { heirs } else { ready }
  game.this_summer() == summer and suited >= fleas_needed(game) and not is_lost(game, summer)
}

// Whether the advice can turn from that summer to the next. It needn't be provided for, if the
// fountain has made a start and there's no line to ask for or heir to wait for.
pub fn can_look_past(game: Game, bench: [Prospect], summer: Int) -> Bool {
  if game.this_summer() != summer { return false }
  threats = game.summers[summer]
  is_calm = threats == Levels {}
  if is_calm and game.season() == :spring { return true }
  if is_lost(game, summer) or is_provided_for(game, bench, summer) { return true }

  // An untested ancestor of two or three is still a line to ask for, though `is_slow` is true of
  // her.
  has_line = bench.any(line => {
    line.is_known_to_bear(threats) and (line.is_heir or line.jar.has_flea_to_spare())
  })

  not has_line and (is_calm or game.count_ready(summer) >= good_start)
}

fn count_ready_heirs(game: Game, summer: Int) -> Size {
  (threats, home) = (game.summers[summer], game.home_year())
  game.fountain.water.fleas.count(flea => flea.genes.can_bear(threats) and flea.genes.is_heir(home))
}

// An heir is worth waiting for. Only a summer that has begun, and is short of fleas of any kind,
// takes an ancestor who is ready sooner.
pub fn line_to_release(game: Game, bench: [Prospect], summer: Int) -> Prospect? {
  claim (result is none) == not bench.any(line => line.is_known_to_bear(game.summers[summer]))
  claim if result is some(line) { line.is_known_to_bear(game.summers[summer]) }
  claim if game.day < 20 and has_heir_for(bench, game.summers[summer]) { result?.is_heir == true }

  (threats, season) = (game.summers[summer], game.season())
  can_wait = season == :spring or game.count_ready(summer) >= fleas_to_win
  needs_heir = can_wait and has_heir_for(bench, threats)
  bench
    .filter(line => line.is_known_to_bear(threats) and (line.is_heir or not needs_heir))
    .min_by(line => (is_slow(line.jar, season), line.preference()))
}

// Whether a line loses her turn to one that has more fleas. An untested line needs enough for a
// test. A tested one needs a flea to spare, except in spring, when there's time for her to clone.
fn is_slow(jar: Jar, season: Season) -> Bool {
  if jar.tested.is_empty() { return not jar.has_enough_to_test() }
  season != :spring and not jar.has_flea_to_spare()
}
