import json
import ./samples { purebred }

fn two_layers() -> Mud {
  var mud = Mud(Layer { year: 1500, past: :carp, threats: Levels {} })
  mud.bury(purebred(Levels { fish: 8 }), 3)
  mud.bury(purebred(Levels { fish: 6 }), 4)
  mud.settle(50, :flood, Levels {})
  mud.bury(purebred(Levels { salt: 7 }), 3)
  mud
}

test "a core lifts one column's eggs from every layer" {
  var mud = two_layers()
  mud.core(3)
  expect mud.eggs.map(egg => egg.stage) == [:cored, :buried, :cored]
  expect mud.buried_under(3) == 0 and mud.buried_under(4) == 1
}

test "an egg hatches once, even if its column is cored afterward" {
  var mud = two_layers()
  expect mud.hatch(0) == purebred(Levels { fish: 8 })
  mud.core(3)
  expect mud.hatch(0) is none
}

test "saved mud reads back, unless its layers are out of order" {
  saved = json.encode(two_layers())
  expect json.try_decode<Mud>(saved) == two_layers()
  expect json.try_decode<Mud>(saved.replace("1550", "1450")) is none
}
