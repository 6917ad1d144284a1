import random
import ./samples { purebred }

test "a cross of two pure lines bears what either parent could" (seed: u8) {
  var rng = random.new(seed)
  child = cross(purebred(Levels { heat: 8, fish: 1 }), purebred(Levels { salt: 7 }), edit rng)
  expect child.tolerance() == Levels { heat: 8, fish: 1, salt: 7 }
}

test "a gene that a mother has once goes to about half of her eggs" {
  var rng = random.new(1)
  plain = purebred(Levels {})
  mother = Genes { ..plain, from_father: Levels { fish: 9 } }
  var armored = 0
  for _ in 0..1000 {
    if cross(mother, plain, edit rng).tolerance().fish == 9 { armored += 1 }
  }

  expect 450 < armored < 550
}

test "a father's three genes are passed on separately, so every mix is about as likely" {
  var rng = random.new(1), mixes = Map<Levels, Int>()
  plain = purebred(Levels {})
  father = Genes { ..plain, from_mother: Levels { heat: 9, fish: 9, salt: 9 } }
  for _ in 0..1600 {
    mixes.get_or_insert(cross(plain, father, edit rng).tolerance(), 0) += 1
  }

  expect mixes.size == 8 and mixes.all((_, count) => 150 < count < 250)
}

test "a line can bear water that's one level beyond her, in all, and no more" {
  genes = purebred(Levels { heat: 6, salt: 6 })
  expect genes.can_bear(Levels { heat: 7, salt: 6 })
  expect not genes.can_bear(Levels { heat: 7, salt: 7 }) and not genes.can_bear(Levels { heat: 8 })
}

test "kin is judged by the layer that was on top when the water returned" {
  var rng = random.new(1)
  (elder, native) = (purebred(Levels {}, root: 1540), purebred(Levels {}, root: 1950))
  child = cross(elder, native, edit rng)
  expect [elder.kin(1950), native.kin(1950), child.kin(1950)] == [:ancestor, :descendant, :mixed]
  expect child.kin(2100) == :ancestor
}

test "strength against one threat doesn't make up for another" {
  genes = purebred(Levels { heat: 9, fish: 2, salt: 4 })
  expect genes.shortfall(Levels { heat: 3, fish: 7, salt: 5 }) == 6
}
