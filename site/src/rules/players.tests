// Three ways to play a whole era, which hold the game to its balance. The players look at an egg's
// genes where a person would have to test a few.
import ./game { Game, Slot }
import ./genes { Genes, Levels, Threat }
import ./mud { columns }
import ./seasons { threats_in, years_in_era }

pub type Style = watch | release_ancestors | breed

// The game as it stands once that many days have been played.
pub fn played(seed: u32, style: Style, days: Int) -> Game {
  var game = Game(seed)
  for year in 0..years_in_era {
    if game.censuses.size == days { break }
    game.begin_year()
    if style != :watch { take_cores(edit game, year) }
    if style == :release_ancestors { hatch_ancestor(edit game, game.summers[year]) }
    if style == :breed and year == 0 { hatch_descendant(edit game) }
    while game.phase() == :running and game.censuses.size < days {
      if style == :breed { improve_line(edit game) }
      if style != :watch and game.day is 12 | 20 { release_line(edit game) }
      game.pass_day()
    }
  }

  game
}

// The first spring after a whole era, with cores from spots 1 and 2.
pub fn come_back(seed: u32, style: Style) -> Game {
  var game = played(seed, style, 360)
  game.begin_next_era()
  game.begin_year()
  take_cores(edit game, 0)
  game
}

// Returns the stars of each summer.
fn play_era(seed: u32, style: Style) -> List<Int> {
  game = played(seed, style, 360)
  List.filled_by(years_in_era, year => game.outcome(year)?.stars() else panic("it's unfinished"))
}

fn take_cores(edit game: Game, year: Int) {
  for column in [year * 2, year * 2 + 1] { game.take_core(column % columns) }
}

// The old egg on the bench that's best suited to those threats.
fn best_ancestor(game: Game, threats: Levels) -> Size? {
  eggs = game.fountain.mud.eggs
  List
    .filled_by(eggs.size, id => id)
    .filter(id => eggs[id].stage == :cored and eggs[id].layer < 5)
    .min_by(id => eggs[id].genes.shortfall(threats))
}

fn hatch_ancestor(edit game: Game, threats: Levels) {
  id = best_ancestor(game, threats) else return
  game.empty_jar(0)
  _ = game.hatch(id)
}

fn hatch_descendant(edit game: Game) {
  id = game.fountain.mud.eggs.find_where(egg => egg.stage == :cored and egg.layer == 5) else return
  _ = game.hatch(id)
}

// Each player keeps a single line from one day to the next.
fn kept_slot(game: Game) -> Slot { game.jars.find_where(jar => jar is not none) else 0 }

fn release_line(edit game: Game) {
  slot = kept_slot(game)
  game.run_test(slot, :heat) catch _ {}
  _ = game.release(slot) catch _ { return }
}

// Crosses the line with an ancestor for the first summer that it couldn't bear, and keeps any
// daughter who is better.
fn improve_line(edit game: Game) {
  slot = kept_slot(game)
  jar = copy (game.jars[slot] else return)
  summer = copy (game.summers.first_where(summer => jar.genes.shortfall(summer) > 1) else return)
  if jar.visitors is none {
    id = best_ancestor(game, summer) else return
    if game.fountain.mud.eggs[id].genes.shortfall(summer) > 1 { return }
    father = game.hatch(id)
    game.bring_males(slot, father)
    game.empty_jar(father)
  } else if not jar.eggs.is_empty() {
    child = game.hatch_from_jar(slot)
    is_better = is_improvement(game.jars[child]?.genes else jar.genes, jar.genes)
    game.empty_jar(if is_better { slot } else { child })
  }
}

fn is_improvement(child: Genes, mother: Genes) -> Bool {
  Threat.all.all(threat => {
    mother.tolerance().against(threat) < 6 or child.tolerance().against(threat) >= 6
  })
}

test "left alone, the descendants live through the calm summer and no other" {
  seed = each(0..12)
  expect play_era(u32(seed), :watch) == [2, 0, 0, 0, 0, 0]
}

test "the right ancestor carries the fountain through any single threat" {
  seed = each(0..8)
  expect play_era(u32(seed), :release_ancestors)[1..4] == [1, 1, 1]
}

test "an era's stars are those of its six summers, first to last" {
  expect play_era(0, :release_ancestors)[..4] == [2, 1, 1, 1]
  expect played(0, :release_ancestors, 240).stars() == 5
  expect played(2, :breed, 360).stars() == 12
}

test "breeding the descendants with their ancestors can earn every star" {
  seed = each(1..9)
  expect play_era(u32(seed), :breed) == [2, 2, 2, 2, 2, 2]
}
