test "the second star needs forty of the descendants' family" {
  expect Outcome { fleas: 40, heirs: 40 }.stars() == 2
  expect Outcome { fleas: 40, heirs: 39 }.stars() == 1
  expect Outcome { fleas: 39, heirs: 39 }.stars() == 0
}

test "a summer is judged by the worst day of its last week" {
  var year = List.filled(60, Census {})
  for day in 37..44 {
    year[day] = Census { descendants: 10, mixed: 40, ancestors: 30 }
  }

  year[37] = Census { mixed: 45, ancestors: 1 }
  year[43] = Census { descendants: 2, mixed: 3, ancestors: 90 }
  expect outcome_of(year) == Outcome { fleas: 46, heirs: 5 }
  expect outcome_of(year[..43]) is none
}
