import json
import ./moves { Move, cored_eggs, hatch_from, make, pass_days }

fn with_cores() -> Game {
  var game = Game(4)
  game.begin_year()
  game.take_core(2)
  game.take_core(9)
  game
}

test "a year has two cores, and a wasted try doesn't use one" {
  var game = Game(4)
  game.take_core(2)
  game.begin_year()
  expect game.take_core(2) fails Refusal.barren_column
  game.take_core(3)
  expect game.take_core(4) fails Refusal.no_cores_left
  pass_days(edit game, 60)
  game.begin_year()
  expect game.cores_left == 2
}

test "an egg can't be hatched twice, or before it's dug up, or without a jar" {
  var game = with_cores()
  eggs = cored_eggs(game)
  expect game.hatch(eggs[0]) == 0
  expect game.hatch(eggs[0]) fails Refusal.no_such_egg
  buried = game.fountain.mud.eggs.find_where(egg => egg.stage == :buried) else panic("all cored")
  expect game.hatch(buried) fails Refusal.no_such_egg
  for id in eggs[1..5] { _ = game.hatch(id) }
  expect game.hatch(eggs[5]) fails Refusal.no_free_jar
  expect cored_eggs(game) == eggs[5..]
}

test "a starved jar lays resting eggs while the jar beside it goes on cloning" {
  var game = with_cores()
  for id in cored_eggs(game)[..2] { _ = game.hatch(id) }
  game.set_fed(0, false)
  pass_days(edit game, 8)
  [some(starved), some(fed), ..] = game.jars else panic("a jar is missing")
  expect starved.count() == 1 and not starved.eggs.is_empty()
  expect fed.count() > 1 and fed.eggs.is_empty()
}

// A game whose only line, in the second jar, is a cross. So her two copies of a gene differ, and so
// do the eggs that her own males have fathered.
fn with_mixed_mother() -> Game {
  var game = with_cores()
  for layer in [1, 2] { hatch_from(edit game, layer) }
  game.bring_males(0, 1)
  pass_days(edit game, 22)
  game.empty_jar(1)
  _ = game.hatch_from_jar(0)
  game.empty_jar(0)
  pass_days(edit game, 22)
  game
}

fn jar_at(game: Game, slot: Slot) -> Jar { game.jars[slot] else panic("that jar is empty") }

test "each egg that was laid in a jar hatches once, with its own genes and not its mother's" {
  var game = with_mixed_mother()
  mother = jar_at(game, 1)
  expect mother.visitors is none and Set.of(mother.eggs).size == 3
  for egg in reverse mother.eggs {
    slot = game.hatch_from_jar(1)
    expect jar_at(game, slot).water.fleas.map(flea => flea.genes) == [egg]
  }

  expect game.hatch_from_jar(1) fails Refusal.no_such_egg
}

test "released fleas have both copies of each gene, as the line that was tested does" {
  var game = with_mixed_mother()
  game.run_test(1, :heat)
  line = jar_at(game, 1)
  expect line.genes.from_mother != line.genes.from_father
  natives = copy game.fountain.water.fleas
  expect game.release(1) == line.count() - 1
  expect game.fountain.water.fleas.map(flea => flea.genes)
    == natives.map(flea => flea.genes) + List.filled(line.count() - 1, line.genes)
}

test "a tested line waits out the winter in its jar, and her daughters need tests of their own" {
  var game = with_mixed_mother()
  game.run_test(1, :heat)
  daughter = game.hatch_from_jar(1)
  pass_days(edit game, 16)
  expect game.release(1) fails Refusal.no_water
  game.begin_year()
  expect game.release(daughter) fails Refusal.untested
  expect game.release(1) > 0
}

test "fed and roomy jars lay no resting egg in any season, even while the fountain starves" {
  var game = with_cores(), hungry_days = 0
  for day in 0..60 {
    // A new hatchling every eight days never has time to crowd her jar.
    if day % 8 == 0 {
      game.empty_jar(0)
      _ = game.hatch(cored_eggs(game)[0])
    }

    if game.fountain.water.is_hungry() { hungry_days += 1 }
    game.pass_day()
    expect jar_at(game, 0).eggs.is_empty()
    if day % 8 == 3 { expect jar_at(game, 0).count() == 3 }
  }

  expect hungry_days > 0
}

test "each year meets its own summer's threats, which also mark its layer" {
  var game = Game(4)
  for year in 0..6 {
    game.begin_year()
    expect game.threats_today() == Levels {}
    pass_days(edit game, 30)
    expect game.threats_today() == game.summers[year] == game.fountain.mud.top().threats
    pass_days(edit game, 30)
    expect game.fountain.water.fleas.is_empty()
  }
}

test "the next era finds the player's layers under a new one" {
  var game = with_cores()
  for _ in 0..6 {
    pass_days(edit game, 60)
    game.begin_year()
  }

  expect game.phase() == :over
  expect game.next_era_year() == 2199
  game.begin_next_era()
  game.begin_year()
  expect game.fountain.mud.layers[5..].map(layer => layer.year)
    == [1950, 2027, 2028, 2029, 2030, 2031, 2032, 2122, 2199]
  expect game.year_of(0) == 2199 and game.stars() == 0
  expect game.census().descendants == game.fountain.water.fleas.size > 0
}

test "cored eggs keep into the next era, which has summers of its own" {
  var game = with_cores()
  (eggs, summers) = (cored_eggs(game), copy game.summers)
  for _ in 0..6 {
    pass_days(edit game, 60)
    game.begin_year()
  }

  game.begin_next_era()
  expect cored_eggs(game) == eggs and game.hatch(eggs[0]) == 0
  expect game.summers != summers and game.cores_left == 2
}

// A father is chosen by that name, and so is a jar that's to be emptied.
test "no two lines hatch with the same name, even once the names have run out" {
  var game = with_mixed_mother(), names = List<Text>()
  game.begin_year()
  while names.size < 50 {
    game.pass_day()
    game.begin_year()
    slot = game.hatch_from_jar(1) catch _ { continue }
    names.push(jar_at(game, slot).name)
    game.empty_jar(slot)
  }

  expect Set.of(names).size == 50 and names.has("Agnes 2") and names.has("Agnes 3")
}

test "a line that has died out can't be chosen as a father, but her visiting males stay" {
  var game = with_cores()
  for id in cored_eggs(game)[..3] { _ = game.hatch(id) }
  game.bring_males(1, 0)
  game.set_fed(0, false)
  pass_days(edit game, 60)
  expect jar_at(game, 0).count() == 0
  expect game.suitors(jar_at(game, 1)) == ["Clara", "Agnes"]
  expect game.suitors(jar_at(game, 2)) == ["Berta"]
  expect game.bring_males(2, 0) fails Refusal.empty_jar
}

test "a change of males is costly once the jar has eggs, or its visitors' own line has died out" {
  var game = with_cores()
  for id in cored_eggs(game)[..3] { _ = game.hatch(id) }
  game.bring_males(1, 0)
  expect game.has_nothing_to_lose(0) and game.has_nothing_to_lose(1)
  game.set_fed(0, false)
  pass_days(edit game, 60)
  expect not game.has_nothing_to_lose(2)

  // Hatching her eggs leaves only the males to lose.
  for _ in 0..3 { game.empty_jar(game.hatch_from_jar(1)) }
  expect jar_at(game, 1).eggs.is_empty() and not game.has_nothing_to_lose(1)
}

test "each game, and each of its days, has luck of its own" {
  var game = Game(1), other = Game(2)
  var rolls = [game.next_rng(), game.next_rng(), other.next_rng()]
  expect Set.of([rolls[0].next(), rolls[1].next(), rolls[2].next()]).size == 3
}

test "a refused move changes nothing, and any game can be saved" (moves: List<Move>) {
  var game = with_cores()
  for move in moves {
    before = copy game
    make(edit game, move) catch _ { expect game == before }
  }

  expect json.try_decode<Game>(json.encode(game)) == game
}

// The test above seldom gets as far as a cross or a release, so this one starts among them.
test "a game that's reloaded after every move goes just as one that isn't" (moves: List<Move>) {
  var game = with_mixed_mother()
  game.run_test(1, :heat)
  _ = game.hatch_from_jar(1)
  var reloaded = copy game
  for move in moves {
    make(edit game, move) catch _ {}
    make(edit reloaded, move) catch _ {}
    reloaded = json.decode<Game>(json.encode(reloaded))
    expect reloaded == game
  }
}

test "the same moves give the same game, whatever the lines are called" (moves: List<Move>) {
  var plain = with_mixed_mother()
  plain.run_test(1, :heat)
  var named = copy plain
  for turn, move in moves {
    // They swap names, share them, and take those of lines that are still to hatch.
    for i, entry in named.entries() { named.rename(entry.name, line_name((turn + i / 2) % 8)) }
    make(edit named, move) catch _ {}
    if move is not :rename(_, _) {
      make(edit plain, move) catch _ {}
    }

    expect Game { ..named, nicknames: Nicknames() } == plain
  }
}

test "the buried eggs come to the same number by layer, by spot and by era" (moves: List<Move>) {
  var game = with_cores()
  pass_days(edit game, 60)
  game.begin_year()
  for move in moves {
    make(edit game, move) catch _ {}
  }

  mud = game.fountain.mud
  by_layer = List.filled_by(mud.layers.size, layer => Int(mud.buried_in(layer)))
  expect by_layer.sum() == List.filled_by(16, column => Int(mud.buried_under(column))).sum()
  expect by_layer[game.fountain.home_layer() + 1..].sum() == game.legacy().size
}
