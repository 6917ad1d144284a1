// What the advice turns to once the coming summer has no step left.
import ./advice { advice }
import ./families { family }
import ./follower { follow_until }
import ./moves { wait_days }
import ./mud { Egg }
import ./players { played }
import ./saves { with_replaced }

test "a line that the book knows can bear it is tested only when it's time for her release" {
  var game = family()
  expect game.summers[1] == Levels { fish: 7 } and game.year_number == 1
  expect advice(game)
    .starts_with("2028 brings fish. Edda can bear it. Release her line that spring. For 2029, ")
  wait_days(edit game, 61 - game.day)
  expect advice(game)
    == "2028 brings fish. Edda can bear it, but release needs a real test. Test Edda for salt."
  game.run_test(4, :salt)
  expect advice(game).contains("Edda can bear it. Release her line soon")
}

test "a line that a later summer needs has to be fed, once another can bear the next" {
  var game = Game(0)
  follow_until(edit game, 107)
  expect advice(game)
    == "2029 brings salt. Mabel can bear it. Release her line that spring, since only eggs outlast a winter."
  game.set_fed(game.slot_of("Mabel"), false)
  expect advice(game)
    == "2029 brings salt. Edda can bear it. Release her line that spring. For 2032, feed Mabel, or her line will die out."
}

test "with no egg left that could help, the advice says so, and looks to a later summer" {
  var game = played(2, :watch, 1)
  game.take_core(3)
  eggs = game.fountain.mud.eggs
  spent = eggs.map(egg => if egg.layer == 2 { Egg { ..egg, stage: :hatched } } else { egg })
  game = with_replaced(game, eggs, spent)
  expect advice(game)
    == "2028 brings fish. No old egg is a match for that, and no cross is known to give one. For 2029, hatch an egg from 1755."
}
