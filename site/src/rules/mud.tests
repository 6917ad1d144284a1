import json
import ./samples { purebred }

fn two_layers() -> Mud {
  var mud = Mud(Layer { year: 1500, past: :carp, threats: Levels {} })
  mud.bury(purebred(Levels { fish: 8 }), 3)
  mud.bury(purebred(Levels { fish: 6 }), 4)
  mud.settle(50, :flood, Levels {})
  mud.bury(purebred(Levels { salt: 7 }), 3)
  mud
}

test "a core lifts one column's eggs from every layer" {
  var mud = two_layers()
  mud.core(3)
  expect mud.eggs.map(egg => egg.stage) == [:cored, :buried, :cored]
  expect mud.buried_under(3) == 0 and mud.buried_under(4) == 1
}

test "an egg hatches once, even if its column is cored afterward" {
  var mud = two_layers()
  expect mud.hatch(0) == purebred(Levels { fish: 8 })
  mud.core(3)
  expect mud.hatch(0) is none
}

test "saved mud reads back, unless its layers are out of order" {
  saved = json.encode(two_layers())
  expect json.try_decode<Mud>(saved) == two_layers()
  expect json.try_decode<Mud>(saved.replace("1550", "1450")) is none
}

// A layer of the player's, with that many eggs of each kind. Each kind has a column of its own.
fn silt(summer: Levels, kinds: [(Int, Levels)]) -> Mud {
  var mud = Mud(Layer { year: 2028, past: :yours, threats: summer })
  for column, (count, scores) in kinds {
    for _ in 0..count { mud.bury(purebred(scores), column) }
  }

  mud
}

test "a layer is weak if under a quarter of its eggs can bear its summer, counting any that have gone" {
  (summer, hardy, soft) = (Levels { heat: 7 }, Levels { heat: 6 }, Levels { heat: 5 })
  expect silt(summer, [(4, hardy), (16, soft)]).weak_layers() == [true]
  var mud = silt(summer, [(5, hardy), (15, soft)])
  expect mud.weak_layers() == [false]
  mud.core(0)
  expect mud.cored_from(0).size == 5 and mud.weak_layers() == [false]
  for id in 0..5 { _ = mud.hatch(id) }
  expect mud.weak_layers() == [false]
}

test "a layer's eggs may be one level short in all, and not one for each threat" {
  (summer, soft) = (Levels { heat: 7, fish: 7 }, Levels {})
  expect silt(summer, [(2, Levels { heat: 7, fish: 6 }), (6, soft)]).weak_layers() == [false]
  expect silt(summer, [(2, Levels { heat: 6, fish: 6 }), (6, soft)]).weak_layers() == [true]
  expect silt(summer, [(4, Levels { heat: 9 }), (4, Levels { fish: 9 })]).weak_layers() == [true]
}

test "a layer that's still settling goes by its eggs so far, and isn't weak while it has none" {
  var mud = silt(Levels { salt: 7 }, [])
  expect mud.weak_layers() == [false]
  mud.bury(purebred(Levels {}), 0)
  expect mud.weak_layers() == [true]
  mud.bury(purebred(Levels { salt: 7 }), 0)
  expect mud.weak_layers() == [false]
}

test "however soft its eggs are, only the layer of one of the player's hard summers is weak" {
  (past, heat) = (each(Past.all), each(0, 7))
  var mud = two_layers()
  mud.settle(1, past, Levels { heat })
  mud.bury(purebred(Levels {}), 0)
  expect mud.weak_layers() == [false, false, past == :yours and heat == 7]
}
