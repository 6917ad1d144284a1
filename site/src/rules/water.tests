import random
import ./samples { purebred }

fn stocked(count: Int, food: Food, levels: Levels = Levels {}) -> Water {
  var water = Water(20, food)
  for _ in 0..count { water.add(purebred(levels), :poured, age: adult_age) }
  water
}

// Returns the resting eggs that were laid in that time.
fn live_for(
  edit water: Water,
  days: Int,
  threats: Levels = Levels {},
  visitors: Genes? = none,
) -> List<Genes> {
  var rng = random.new(7), eggs = List<Genes>()
  for _ in 0..days { eggs += water.pass_day(threats, visitors, edit rng) }
  eggs
}

test "females switch at four fifths full, or below a quarter of their food" {
  expect stocked(15, 25).brood() == :clones
  expect stocked(16, 25).brood() == :resting_eggs
  expect stocked(15, 24).brood() == :resting_eggs
}

test "in good water a female makes exact copies of herself" {
  var water = stocked(1, 80, Levels { salt: 6 })
  expect live_for(edit water, 3).is_empty()
  expect water.fleas.map(flea => flea.arrival) == [:poured, :born(0), :born(0)]
  expect water.fleas.all(flea => flea.genes == purebred(Levels { salt: 6 }))
}

test "where two lines share a water, each clone has the genes of her own mother" {
  var water = stocked(1, 50, Levels { salt: 6 })
  water.add(purebred(Levels { heat: 6 }), :poured, age: adult_age)
  _ = live_for(edit water, 3)
  expect water.fleas[2..].map(flea => (flea.arrival, flea.genes.tolerance()))
    == [(:born(0), Levels { salt: 6 }), (:born(1), Levels { heat: 6 })]
}

test "a brood has two clones when there's plenty of food, and otherwise one" {
  for (food, count) in [(75, 3), (74, 2), (25, 2)] {
    var water = stocked(1, food)
    _ = live_for(edit water, 3)
    expect water.fleas.size == count
  }
}

test "in easy water a plain line outbreeds one that can bear everything" {
  var plain = stocked(1, 50), hardy = stocked(1, 50, Levels { heat: 9, fish: 9, salt: 9 })
  _ = live_for(edit plain, 10)
  _ = live_for(edit hardy, 10)
  expect plain.fleas.size > hardy.fleas.size > 1
}

test "in hungry or crowded water each female lays a resting egg instead" {
  for (count, food) in [(3, 10), (16, 100)] {
    var water = stocked(count, food)
    expect live_for(edit water, 5).size == count
    expect water.fleas.size == count
  }
}

test "visiting males father the resting eggs" {
  var water = stocked(1, 10, Levels { heat: 8 })
  eggs = live_for(edit water, 5, visitors: purebred(Levels { fish: 7 }))
  expect eggs.map(egg => egg.tolerance()) == [Levels { heat: 8, fish: 7 }]
}

test "with no visitors, any line in the same water may be the father" {
  var water = stocked(8, 10, Levels { heat: 8 })
  for _ in 0..8 {
    water.add(purebred(Levels { fish: 7 }), :poured, age: adult_age)
  }

  parents = live_for(edit water, 10).map(egg => (egg.from_mother.heat, egg.from_father.heat))
  expect Set.of(parents) == Set.of([(0, 0), (0, 8), (8, 0), (8, 8)])
}

test "a threat spares all who can bear it, and wipes out those who are far short" {
  var hardy = stocked(16, 100, Levels { heat: 7 }), frail = stocked(16, 100, Levels { heat: 1 })
  _ = live_for(edit hardy, 12, Levels { heat: 7 })
  _ = live_for(edit frail, 12, Levels { heat: 7 })
  expect hardy.fleas.size == 16 and frail.fleas.is_empty()
}
