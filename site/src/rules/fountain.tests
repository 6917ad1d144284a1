import random
import ./samples { purebred }
import ./seasons { Season, threats_on }

fn in_first_spring(edit rng: Rng) -> Fountain {
  var fountain = Fountain(edit rng)
  fountain.begin_spring(77, Levels {}, edit rng)
  fountain
}

test "spring wakes one flea for each egg that hatches, all from the descendants' layer" (
  seed: u16,
) {
  var rng = random.new(seed)
  fountain = in_first_spring(edit rng)
  shells = fountain.mud.eggs.filter(egg => egg.stage == :hatched)
  expect not shells.is_empty() and shells.all(egg => egg.layer == 5)
  expect fountain.water.fleas.map(flea => flea.genes) == shells.map(egg => egg.genes)
}

test "a second spring doesn't wake the same eggs, or those on the bench" (seed: u16) {
  var rng = random.new(seed)
  var fountain = in_first_spring(edit rng)
  fountain.freeze()
  fountain.core(0)
  before = copy fountain.mud.eggs
  fountain.begin_spring(1, Levels {}, edit rng)

  var woken = List<Genes>()
  for id, egg in before {
    if fountain.mud.eggs[id].stage == egg.stage { continue }
    expect egg.stage == :buried
    woken.push(egg.genes)
  }

  expect fountain.water.fleas.map(flea => flea.genes) == woken
}

test "an egg may wake in either of the next two springs, and after that it sleeps on" {
  var rng = random.new(1)
  var fountain = Fountain(edit rng), woken = List<Int>()
  for _ in 0..4 {
    fountain.begin_spring(1, Levels {}, edit rng)
    woken.push(fountain.water.fleas.size)
    fountain.freeze()
  }

  expect woken[0] > woken[1] > 0 and woken[2..] == [0, 0]
}

test "those who wake in spring can clone, however bare the autumn left the water" {
  var rng = random.new(5)
  var fountain = in_first_spring(edit rng)
  for _ in 0..30 { fountain.pass_day(0, Levels {}, edit rng) }
  fountain.freeze()
  expect fountain.water.food == 0
  fountain.begin_spring(1, Levels {}, edit rng)
  expect fountain.water.brood() == :clones
}

test "fleas that eat their way through the food bury eggs in this year's layer" {
  var rng = random.new(5)
  var fountain = in_first_spring(edit rng)
  before = fountain.mud.eggs.size
  for _ in 0..30 { fountain.pass_day(0, Levels {}, edit rng) }
  expect fountain.water.is_hungry()
  expect fountain.mud.buried_in(6) == fountain.mud.eggs.size - before > 0
}

test "a few of the eggs that are laid are buried, with a gene from each parent, all over the floor" {
  var rng = random.new(5)
  var fountain = Fountain(edit rng)
  before = fountain.mud.eggs.size
  lines = [purebred(Levels { heat: 8 }), purebred(Levels { fish: 7 })]
  fountain.pour_in(List.filled_by(1000, id => Flea { id, genes: lines[id % 2], arrival: :poured }))

  // In that time each female lays once, and 7 eggs in 100 sink.
  for _ in 0..7 { fountain.pass_day(0, Levels {}, edit rng) }
  sunk = fountain.mud.eggs[before..]
  expect 50 <= sunk.size <= 90
  expect Set.of(sunk.map(egg => egg.genes.tolerance()))
    == Set.of([Levels { heat: 8 }, Levels { fish: 7 }, Levels { heat: 8, fish: 7 }])
  expect Set.of(sunk.map(egg => egg.column)).size > 12
}

// How many are left after a summer of heat 7, of twenty who were released as it began.
fn survivors(heat_tolerance: Int, seed: Int) -> Size {
  var rng = random.new(seed)
  var fountain = in_first_spring(edit rng)
  genes = purebred(Levels { heat: heat_tolerance })
  fountain.pour_in(List.filled_by(20, id => Flea { id, genes, arrival: :poured, age: 3 }))
  for day in 20..44 {
    fountain.pass_day(Season.summer.growth, threats_on(day, Levels { heat: 7 }), edit rng)
  }

  fountain.water.fleas.size
}

test "a line that's one level short lives through a summer, and one that's four short doesn't" {
  seed = each(0..20)
  expect survivors(6, seed) >= 40
  expect survivors(3, seed) < 40
}
