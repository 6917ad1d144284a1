import random

fn in_first_spring(edit rng: Rng) -> Fountain {
  var fountain = Fountain(edit rng)
  fountain.begin_spring(77, Levels {}, edit rng)
  fountain
}

test "spring wakes one flea for each egg that hatches, all from the descendants' layer" (
  seed: u16,
) {
  var rng = random.new(seed)
  fountain = in_first_spring(edit rng)
  shells = fountain.mud.eggs.filter(egg => egg.stage == :hatched)
  expect not shells.is_empty() and shells.all(egg => egg.layer == 5)
  expect fountain.water.fleas.map(flea => flea.genes) == shells.map(egg => egg.genes)
}

test "a second spring doesn't wake the same eggs, or those on the bench" (seed: u16) {
  var rng = random.new(seed)
  var fountain = in_first_spring(edit rng)
  fountain.freeze()
  fountain.core(0)
  before = copy fountain.mud.eggs
  fountain.begin_spring(1, Levels {}, edit rng)

  var woken = List<Genes>()
  for id, egg in before {
    if fountain.mud.eggs[id].stage == egg.stage { continue }
    expect egg.stage == :buried
    woken.push(egg.genes)
  }

  expect fountain.water.fleas.map(flea => flea.genes) == woken
}

test "fleas that eat their way through the food bury eggs in this year's layer" {
  var rng = random.new(5)
  var fountain = in_first_spring(edit rng)
  before = fountain.mud.eggs.size
  for _ in 0..30 { fountain.pass_day(0, Levels {}, edit rng) }
  expect fountain.water.is_hungry()
  expect fountain.mud.count_in(6) == fountain.mud.eggs.size - before > 0
}
