// What the advice says of a summer in its own year. The page's day 1 is the game's day 0.
import json
import ./advice { advice }
import ./families { family, wait_days }
import ./follower { follow, follow_until }
import ./game { Game }
import ./water { Flea }

// The first winter, for a player who put off hatching her cross's egg until then.
fn with_winter_hatchling(seed: u32) -> Game? {
  var game = Game(seed)
  game.begin_year()
  while game.phase() == :running {
    if advice(game).contains("Hatch one of the eggs") or not follow(edit game, advice(game)) {
      game.pass_day()
    }
  }

  if not advice(game).contains("Hatch one of the eggs") { return none }
  while advice(game).contains("Hatch one of the eggs") { _ = follow(edit game, advice(game)) }
  game
}

test "spring waits for a child of both who hatched in winter, and doesn't ask for her mother" {
  var game = with_winter_hatchling(0) else panic("there's no egg")
  game.begin_year()
  expect advice(game).starts_with("2028 brings heat. Clara can bear it")
  expect not advice(game).contains("Agnes")
  follow_until(edit game, 104)
  expect game.outcome(1)?.stars() == 2
}

test "waiting for her earns two stars on most seeds" {
  set_time_limit(240s)
  var stars = List<Int>()
  for seed in 0..40 {
    var game = with_winter_hatchling(u32(seed)) else continue
    follow_until(edit game, 104)
    stars.push(game.outcome(1)?.stars() else 0)
  }

  expect stars.size == 36 and stars.count(it => it == 2) >= 30
}

// The same game, with that many of the line's fleas slipped into the fountain.
fn with_fleas_of(game: Game, line: Str, count: Int) -> Game {
  jar = game.lines().first_where(it => it.name == line) else panic("she has no jar")
  var fountain = copy game.fountain
  fountain.pour_in(List.filled(count, Flea { id: 0, genes: jar.genes, arrival: :poured }))
  json.decode<Game>(json.encode(game).replace(json.encode(game.fountain), json.encode(fountain)))
}

// It's that day of 2028, which brings fish. Dido, an ancestor, and her daughter Edda can bear that,
// and both have had a test. No flea in the fountain can.
fn on_day(day: Int) -> Game {
  var game = family()
  wait_days(edit game, 55 - game.censuses.size)
  game.run_test(game.slot_of("Edda"), :fish)
  wait_days(edit game, 4 + day)
  expect game.day + 1 == day and game.count_ready(1) == 0
  game
}

const release = "can bear it. Release her line soon, so that it has time to multiply."

test "twelve ancestors provide for a summer in spring only if no line is worth two stars" {
  var game = with_fleas_of(on_day(10), "Dido", 12)
  expect advice(game) == "2028 brings fish. Edda {release}"
  game.empty_jar(game.slot_of("Edda"))
  expect advice(game).starts_with("2029 brings")
}
