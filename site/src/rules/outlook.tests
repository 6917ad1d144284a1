// What the advice says of a summer in its own year. The page's day 1 is the game's day 0.
import random
import ./advice { advice }
import ./advice_checks { check_advice, known_bearers }
import ./book { Book }
import ./families { family, hatch_made_up, test_line }
import ./follower { follow, follow_era, follow_today, follow_until }
import ./game { Game }
import ./genes { Genes, Levels, Threat }
import ./jar { Jar }
import ./moves { make, wait_days, whim }
import ./players { played }
import ./samples { purebred }
import ./saves { with_replaced }
import ./water { Flea }

// The first winter, for a player who put off hatching her cross's egg until then.
fn with_winter_hatchling(seed: u32) -> Game? {
  var game = Game(seed)
  game.begin_year()
  while game.phase() == :running {
    if advice(game).contains("Hatch one of the eggs") or not follow(edit game, advice(game)) {
      game.pass_day()
    }
  }

  if not advice(game).contains("Hatch one of the eggs") { return none }
  while advice(game).contains("Hatch one of the eggs") { _ = follow(edit game, advice(game)) }
  game
}

test "spring waits for a child of both who hatched in winter, and doesn't ask for her mother" {
  var game = with_winter_hatchling(0) else panic("there's no egg")
  game.begin_year()
  expect advice(game).starts_with("2028 brings heat. Clara can bear it")
  expect not advice(game).contains("Agnes")
  follow_until(edit game, 104)
  expect game.outcome(1)?.stars() == 2
}

test "if she's still too few once summer has begun, her mother is asked for, at one star" {
  var game = with_winter_hatchling(0) else panic("there's no egg")
  follow_until(edit game, 80)
  var said = List<Text>()
  follow_today(edit game, (_, words) => said.push(words))
  expect said.has("2028 brings heat. Agnes {release} She's worth one star, but is ready sooner.")
}

test "waiting for her earns two stars on most seeds" {
  set_time_limit(240s)
  var stars = List<Int>()
  for seed in 0..40 {
    var game = with_winter_hatchling(u32(seed)) else continue
    follow_until(edit game, 104)
    stars.push(game.outcome(1)?.stars() else 0)
  }

  expect stars.size == 36 and stars.count(it => it == 2) >= 30
}

// The same game, with that many of the line's fleas slipped into the fountain.
fn with_fleas_of(game: Game, line: Str, count: Int) -> Game {
  jar = game.lines().first_where(it => it.name == line) else panic("she has no jar")
  var fountain = copy game.fountain
  fountain.pour_in(List.filled(count, Flea { id: 0, genes: jar.genes, arrival: :poured }))
  with_replaced(game, game.fountain, fountain)
}

// It's that day of 2028, which brings fish. Dido, an ancestor, and her daughter Edda can bear that,
// and both have had a test. No flea in the fountain can.
fn on_day(day: Int) -> Game {
  var game = family()
  wait_days(edit game, 55 - game.censuses.size)
  game.run_test(game.slot_of("Edda"), :fish)
  wait_days(edit game, 4 + day)
  expect game.day + 1 == day and game.count_ready(1) == 0
  game
}

const release = "can bear it. Release her line soon, so that it has time to multiply."

test "twelve ancestors provide for a summer in spring only if no line is worth two stars" {
  var game = with_fleas_of(on_day(10), "Dido", 12)
  expect advice(game) == "2028 brings fish. Edda {release}"
  game.empty_jar(game.slot_of("Edda"))
  expect advice(game).starts_with("2029 brings")
}

test "a late release of eighteen fleas is followed by another line's" {
  var game = Game(7)
  follow_until(edit game, 60)
  wait_days(edit game, 35)
  _ = game.release(game.slot_of("Flora"))
  expect game.count_ready(1) == 18
  expect advice(game).starts_with("2028 brings heat. Hilda can bear it")
  follow_today(edit game, (_, _) => {})
  expect game.count_ready(1) >= 40
  follow_until(edit game, 104)
  expect game.outcome(1)?.stars() is some(1 | 2)
}

test "a line that has just been released in summer is given time to clone herself" {
  var game = Game(0)
  follow_until(edit game, 60)
  wait_days(edit game, 20)
  expect advice(game).ends_with("Test Clara for heat.")
  game.run_test(game.slot_of("Clara"), :heat)
  expect advice(game) == "2028 brings heat. Clara {release}"
  expect game.release(game.slot_of("Clara")) == 11
  expect advice(game)
    == "2028 brings heat. Clara can bear it, but has no flea to spare. Give her a few days to clone herself."
}

test "from summer's first day it takes forty fleas, of her kind if a line is worth two stars" {
  (day, ancestors, heirs, line) = each(
    (20, 0, 12, ""),
    (21, 0, 12, "Edda"),
    (21, 0, 39, "Edda"),
    (21, 0, 40, ""),
    (21, 100, 39, "Edda"),
    (38, 0, 39, "Edda"),
    (38, 0, 40, ""),
  )

  words = advice(with_fleas_of(with_fleas_of(on_day(day), "Dido", ancestors), "Edda", heirs))
  expect words.starts_with(if line == "" { "2029" } else { "2028 brings fish. {line} {release}" })
}

test "an untested line of two or three has a flea to spare, but is slow in any season" {
  var jar = Jar("Agnes", :dug_up(1540), purebred(Levels {})), rng = random.new(3)
  while jar.count() == 1 { jar.pass_day(edit rng) }
  expect jar.count() <= 3 and jar.has_flea_to_spare() and not jar.has_enough_to_test()
  expect is_slow(jar, :spring) and is_slow(jar, :summer)

  // Once she has had her test, she's slow only in summer, and only with no flea to spare.
  while jar.count() < 5 { jar.pass_day(edit rng) }
  expect not is_slow(jar, :spring) and not is_slow(jar, :summer)
  jar.run_test(:heat)
  expect not is_slow(jar, :spring) and not is_slow(jar, :summer)
  _ = jar.pour()
  expect not is_slow(jar, :spring) and is_slow(jar, :summer)
}

// It's that day of 2032, and the fountain is empty. Agnes alone can bear the summer. She has had a
// test, and has eighteen fleas to spare.
fn late_in_era(day: Int) -> Game {
  var game = played(7, :watch, 301)
  slot = hatch_made_up(edit game, Levels { heat: 7, fish: 7, salt: 7 }, 1)
  test_line(edit game, "Agnes", Threat.all)
  wait_days(edit game, day - 1 - game.day)
  expect game.day + 1 == day and game.census().total() == 0
  game
}

const lost = "The summer is lost, since its last week has had a day with fewer than 40 fleas."

test "the last summer isn't called ready with eighteen fleas, and is then called lost" {
  var game = late_in_era(38)
  expect game.release(0) == 18
  for day in 38..=60 {
    expect not advice(game).contains("looks ready")
    expect advice(game).ends_with(lost) == (39 <= day <= 44)
    game.pass_day()
  }
}

test "no number of fleas makes up for a thin day in the last week" {
  expect advice(with_fleas_of(late_in_era(38), "Agnes", 40)).ends_with("The fountain looks ready.")
  expect advice(with_fleas_of(late_in_era(39), "Agnes", 100)).ends_with(lost)
  expect advice(on_day(38)).starts_with("2028") and advice(on_day(39)).starts_with("2029")
}

// Five years of doing nothing, and then both of the last spring's cores.
fn last_spring(seed: u32) -> Game {
  var game = played(seed, :watch, 300)
  game.begin_year()
  for column in [0, 1] { game.take_core(column) }
  game
}

test "in the last year, the advice never speaks of next spring's cores" {
  var game = last_spring(u32(each(0..40)))
  follow_era(edit game, 1, (_, words) => { expect not words.contains("next spring") })
}

test "when the egg that's needed is out of reach for the rest of the era, the advice says so" {
  var game = last_spring(12)
  follow_until(edit game, 316)
  follow_today(edit game, (_, _) => {})
  expect advice(game).starts_with("2032 brings heat, fish and salt. There's no step left to take")
}

test "in the year before the last, there are still cores to wait for" {
  var game = played(12, :watch, 285)
  for column in [0, 1] { game.take_core(column) }
  for layer in 1..=3 {
    for id in game.fountain.mud.cored_from(layer) { game.empty_jar(game.hatch(id)) }
  }

  expect advice(game).contains("Wait for next spring's cores")
}

// A player who comes and goes. For some days at a time she follows the advice, ignores it, or does
// as she likes. `check` sees the advice on each day, and after each move.
fn play_fitfully(edit game: Game, seed: u32, check: fn(Game, Str)) {
  var rng = random.new(seed), mood = 0
  while game.phase() != :over {
    check(game, advice(game))
    game.begin_year()
    if rng.below(8) == 0 { mood = rng.below(4) }
    if mood < 2 { follow_today(edit game, check) }
    if mood == 2 {
      make(edit game, whim(edit rng)) catch _ {}
    }

    if mood >= 2 { check(game, advice(game)) }
    game.pass_day()
  }
}

fn is_heir(game: Game, genes: Genes) -> Bool { genes.newest_root >= game.home_year() }

fn can_act(jar: Jar) -> Bool {
  jar.count() >= if jar.tested.is_empty() { 4 } else { 2 }
}

// The days of this year's last week that have had under forty fleas.
fn thin_days(game: Game) -> Int {
  year = game.censuses[(game.year_number - 1) * 60..]
  year[min(37, year.size)..min(44, year.size)].count(day => day.total() < 40)
}

// README.md's rules for a summer in its own year. This returns which of them applied.
fn check_summer(game: Game, words: Str) -> Str {
  (is_ready, is_lost) = (words.contains("looks ready"), words.contains("is lost"))
  if game.phase() != :running or game.day >= 44 or (game.year_number == 1 and game.day < 20) {
    expect not is_ready and not is_lost
    return "none"
  }

  (summer, is_spring) = (game.year_number - 1, game.day < 20)
  looks_ahead = words.starts_with("{game.year_of(summer + 1)} brings")
  expect is_lost == (summer == 5 and thin_days(game) > 0)
  if thin_days(game) > 0 {
    expect not is_ready and looks_ahead == (summer < 5)
    return if is_lost { "last one lost" } else { "lost" }
  }

  able = game.fountain.water.fleas.filter(flea => flea.genes.shortfall(game.summers[summer]) <= 1)
  names = known_bearers(game, Book(game.entries()), summer)
  bearers = game.lines().filter(jar => names.has(jar.name))
  heirs = bearers.filter(jar => is_heir(game, jar.genes))
  needed = if is_spring { 12 } else { 40 }
  if able.count(flea => heirs.is_empty() or is_heir(game, flea.genes)) >= needed {
    expect if summer == 5 { is_ready } else { looks_ahead }
    return "provided for"
  }

  expect not is_ready
  if heirs.is_empty() and bearers.all(jar => jar.count() < 2) { return "no line to ask for" }
  expect not looks_ahead and not words.contains("For 2")
  line = bearers.first_where(jar => {
    words.contains(". {jar.name} can bear it") or words.contains(". Feed {jar.name},")
  }) else panic("no line is asked for: {words}")

  if not is_spring {
    of_use = if able.size < 40 { bearers } else { heirs }
    expect can_act(line) == of_use.any(can_act)
    expect can_act(line) or not words.contains("Release her line")
  }

  if heirs.is_empty() { return "ancestor" }
  if is_heir(game, line.genes) {
    return if is_spring { "heir in spring" } else { "heir in summer" }
  }

  expect not is_spring and able.size < 40 and can_act(line) and not heirs.any(can_act)
  expect words.contains("worth one star")
  "ancestor who is ready sooner"
}

test "whatever the player has done or left undone, the advice sees to this year's summer first" {
  set_time_limit(240s)
  var applied = Set<Text>()
  for seed in 0..24 {
    var game = Game(u32(seed))
    play_fitfully(edit game, u32(seed), (now, words) => {
      check_advice(now, words)
      applied.add(check_summer(now, words))
    })
  }

  expect applied.size == 9  // That's every one of them.
}
