import random

test "a threat builds through early summer, and ends with it" {
  peak = Levels { salt: 7 }
  expect [19, 20, 22, 25, 43, 44].map(day => threats_on(day, peak).salt) == [0, 1, 3, 7, 7, 0]
}

test "an era begins calmly, meets each threat alone, and ends with them all" (seed: u8) {
  var rng = random.new(seed)
  summers = forecast(edit rng).map(summer => threats_in(summer))
  expect summers.map(threats => threats.size) == [0, 1, 1, 1, 2, 3]
  expect Set.of(summers[1..4]).size == 3
}
