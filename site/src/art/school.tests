import ../rules/samples { purebred }

const tank = Box { left: 10.0, top: 20.0, right: 90.0, bottom: 120.0 }

test "there's a swimmer inside the water for each flea, until she has gone and faded" {
  var water = Water(20, 100), school = School(20.0)
  for _ in 0..6 { water.add(purebred(Levels {}), :hatched) }
  for _ in 0..300 { school.follow(water, tank, 0.1) }
  expect school.swimmers.all((_, one) => 10.0 <= one.x <= 90.0 and 20.0 <= one.y <= 120.0)

  _ = water.net(4)
  school.follow(water, tank, 0.1)
  expect school.swimmers.size == 6
  for _ in 0..20 { school.follow(water, tank, 0.1) }
  expect school.swimmers.keys() == [4, 5]
}

test "a flea is drawn in her kin's color, carrying the brood that her water calls for" {
  var water = Water(20, 100)
  water.add(purebred(Levels {}, root: 1540), :hatched)
  water.add(purebred(Levels {}, root: 1950), :poured, age: 5)
  (hatchling, adult) = (copy water.fleas[0], copy water.fleas[1])
  expect look_of(hatchling, water, 1950, Levels {}).color == kin_color(:ancestor)
  expect look_of(hatchling, water, 1950, Levels {}).fullness == 0.0
  expect look_of(adult, water, 1950, Levels {}).brood == :clones
  water.set_food(10)
  expect look_of(adult, water, 1950, Levels {}).brood == :resting_eggs
}
