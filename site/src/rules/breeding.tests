// The crosses and the jars that the advice picks. These go by its words, since those are all that a
// player gets.
import ./advice { advice }
import ./families { hatch_made_up, in_fourth_autumn, test_line }
import ./moves { hatch_from, wait_days }
import ./players { come_back, played }

test "with five full jars and no old match, the advice names a cross, and then a jar to empty" {
  var game = in_fourth_autumn()
  expect advice(game)
    == "2031 brings heat and fish. Cross Agnes with Edda. An egg's chance of bearing heat and fish is 50%."
  game.bring_males(0, 4)
  expect advice(game).ends_with("Agnes will lay resting eggs once her jar is crowded or hungry.")
  wait_days(edit game, 8)
  expect advice(game)
    .ends_with("Hatch one of the eggs in Agnes's jar. To make room, first empty Berta's jar.")
}

test "the daughter of a line from a weak layer isn't counted on either" {
  var game = come_back(0, :watch)
  hatch_from(edit game, 11)
  wait_days(edit game, 22)
  _ = game.hatch_from_jar(0)
  expect advice(game).starts_with("2200 brings heat. Read the clues")
}

test "the only line that's known to bear a later summer isn't named, though she's no use for the next" {
  var game = played(2, :watch, 1)
  for scores in [Levels { heat: 7 }, Levels { salt: 7 }, Levels { heat: 5, salt: 5 }] {
    _ = hatch_made_up(edit game, scores, 4)
  }

  for _ in 0..2 { _ = hatch_made_up(edit game, Levels {}, 5) }
  for name in ["Agnes", "Berta", "Clara"] { test_line(edit game, name, [:heat, :salt]) }
  for column in [3, 4] { game.take_core(column) }
  expect advice(game).ends_with("a layer that knew fish. To make room, first empty Clara's jar.")
}
