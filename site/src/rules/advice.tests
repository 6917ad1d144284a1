import ./advice_checks { check_advice }
import ./families { in_fourth_autumn }
import ./follower { follow, follow_era }
import ./history { clues }
import ./moves { Meddling, hatch_from, make, pass_days, wait_days }
import ./mud { Layer }
import ./players { Style, come_back, played }
import ./samples { purebred }
import ./saves { rewritten, with_replaced }

test "following the advice saves the descendants from their first hard summer" {
  var game = Game(4)
  game.begin_year()
  expect advice(game).starts_with("2028 brings heat. The descendants have never met that")
  game.take_core(2)
  game.take_core(9)
  expect advice(game).contains("hatch an egg from a layer that knew heat")
  hatch_from(edit game, 1)
  expect advice(game).contains("Give Agnes a few days")
  pass_days(edit game, 8)
  expect advice(game).contains("Test Agnes for heat")
  game.run_test(0, :heat)
  expect advice(game).contains("hatch a descendant from 1950")
  hatch_from(edit game, 5)
  expect advice(game).contains("cross her with Berta")
  game.bring_males(0, 1)
  expect advice(game).contains("Agnes will lay resting eggs")
  pass_days(edit game, 20)
  expect advice(game).contains("Hatch one of the eggs in Agnes's jar")
  _ = game.hatch_from_jar(0)
  pass_days(edit game, 32)
  game.run_test(2, :heat)
  expect advice(game).contains("Clara can bear it. Release her line that spring")
  game.begin_year()
  expect advice(game).contains("Release her line soon")
  _ = game.release(2)
  expect advice(game).starts_with("2029 brings")
  pass_days(edit game, 60)
  expect game.outcome(1)?.stars() == 2
}

test "an ancestor is tested, offered a cross, and released in her summer if none was made" {
  var game = Game(4)
  game.take_core(2)
  hatch_from(edit game, 1)
  game.begin_year()
  pass_days(edit game, 8)
  expect advice(game) == "2028 brings heat. Test Agnes for heat. A score of 7 is safe."
  game.run_test(0, :heat)
  expect game.jars[0]?.known(:heat) == 8
  game.rename("Agnes", "élan")
  expect advice(game)
    == "2028 brings heat. élan can bear it, which is worth one star. For two, hatch a descendant from 1950 to cross with."
  pass_days(edit game, 52)
  game.begin_year()
  pass_days(edit game, 21)
  expect advice(game)
    == "2028 brings heat. élan can bear it. Release her line soon, so that it has time to multiply."
  expect game.jars[0]?.count() == 19
  expect game.release(0) == 18  // One stays behind.
  expect advice(game)
    == "2029 brings fish. Read the clues in your cores, and hatch an egg from a layer that knew fish."
}

test "a line from the wrong layer isn't recommended" {
  var game = Game(4)
  game.begin_year()
  game.take_core(2)
  hatch_from(edit game, 5)
  expect advice(game).contains("Read the clues")
}

test "when the cores hold nothing more from the right layer, the advice is to dig again" {
  var game = Game(4)
  game.begin_year()
  game.take_core(2)
  game.take_core(9)
  while not game.fountain.mud.cored_from(1).is_empty() {
    hatch_from(edit game, 1)
    game.empty_jar(0)
  }

  expect advice(game).contains("still buried, until next spring's cores")
}

test "no ancestor knew two threats at once, until the player's own eggs have become ancestors" {
  expect advice(played(4, :watch, 240)).contains("No old egg is a match")
  var game = played(4, :breed, 360)
  game.begin_next_era()
  expect how_to_find(game, game.summers[5]).contains("take a core")
  game.take_core(15)
  expect how_to_find(game, game.summers[5]).contains("Read the clues")
}

test "the advice doesn't give away whether an untested line can bear the summer" {
  var verdicts = Set<Bool>(), advised = Set<Text>()
  for column in 0..16 {
    var game = Game(4)
    game.begin_year()
    game.take_core(column)
    id = game.fountain.mud.cored_from(1).first() else continue
    _ = game.hatch(id)
    verdicts.add(game.fountain.mud.eggs[id].genes.can_bear(game.summers[1]))
    advised.add(advice(game))
  }

  expect verdicts.size == 2 and advised.size == 1
}

test "an unfed hatchling needs food before she can be tested, and not just a few days" {
  var game = Game(4)
  game.begin_year()
  game.take_core(2)
  hatch_from(edit game, 1)
  game.set_fed(0, false)
  expect advice(game) == "2028 brings heat. Feed Agnes, or her line will die out."
  game.set_fed(0, true)
  expect advice(game).contains("Give Agnes a few days")
}

// Whether the advice has the player wait for something that this jar, left alone, can never give.
fn is_false_hope(text: Str, jar: Jar) -> Bool {
  can_clone = jar.count() > 0 and not jar.water.is_hungry()
  can_bear = "{jar.name} can bear it. Release her line"
  if text.contains("Give {jar.name} a few days") { return not can_clone }
  if text.contains("{can_bear} that spring") { return not can_clone }
  if text.contains("{can_bear} soon") { return not can_clone and jar.count() < 2 }
  text.contains("{jar.name} will lay") and jar.count() == 0
}

test "the advice never waits on a jar that can't deliver, whichever is starved and whenever" {
  (starved, starved_on) = (each(0..3), each(0, 8, 26, 34, 52))
  keeps_daughter = each(true, false)
  var game = Game(4)
  game.begin_year()
  game.take_core(2)
  for layer in [1, 5] { hatch_from(edit game, layer) }
  game.bring_males(1, 0)
  for day in 0..100 {
    game.begin_year()
    if day >= starved_on { game.set_fed(starved, false) }

    // At most one daughter is kept, and the other eggs are hatched and thrown out.
    if keeps_daughter and game.jars[2] is none {
      _ = game.hatch_from_jar(1) catch _ {}
    } else {
      game.empty_jar(game.hatch_from_jar(1) catch _ { 4 })
    }

    for slot in 0..3 {
      game.run_test(slot, :heat) catch _ {}
    }

    expect not game.lines().any(jar => is_false_hope(advice(game), jar))
    game.pass_day()
  }
}

// Nobody helped in 2027 to 2032, which are layers 6 to 11, so every hard summer was lost.
fn after_lost_era() -> Game { come_back(0, :watch) }

const look_for_heat =
  "2200 brings heat. Read the clues in your cores, and hatch an egg from a layer that knew heat."

test "the advice doesn't count on a hatchling from a summer that was lost" {
  var game = after_lost_era()
  hatch_from(edit game, 11)
  expect game.jars[0]?.source == :dug_up(2032)
  expect advice(game) == look_for_heat
}

test "after a lost era, the advice still counts on a hatchling from the hot summers" {
  var game = after_lost_era()
  hatch_from(edit game, 1)
  expect advice(game)
    == "2200 brings heat. Give Agnes a few days to clone herself, and then test her for heat."
}

test "a summer that was lost is no match for a later one" {
  var game = after_lost_era()
  while game.outcome(3) is none { wait_days(edit game, 1) }
  expect advice(game)
    == "2203 brings heat and salt. No old egg is a match for that. Hatch an egg from 1540, a layer that knew heat."
}

test "a line from a weak layer counts for one of its threats only once she has been tested for it" {
  var game = Game(4)
  game.begin_year()
  var mud = copy game.fountain.mud
  mud.settle(1, :yours, Levels { heat: 7, fish: 7 })
  for scores in [Levels { heat: 9 }, Levels { fish: 9 }] {
    for _ in 0..4 { mud.bury(purebred(scores), 2) }
  }

  game = with_replaced(game, game.fountain.mud, mud)
  game.take_core(2)
  hatch_from(edit game, 7)
  pass_days(edit game, 8)
  expect advice(game).starts_with("2028 brings heat. Read the clues")
  game.run_test(0, :heat)
  expect advice(game)
    .starts_with("2028 brings heat. Agnes can bear it. Release her line that spring")
}

// The same game, had the year been calm for each layer whose clue warns of it.
fn without_false_leads(game: Game) -> Game {
  var calm = copy game
  for i, clue in clues(game.fountain.mud) {
    layer = game.fountain.mud.layers[i]
    eggs = game.fountain.mud.eggs.filter(egg => egg.layer == i)
    hardy = eggs.count(egg => egg.genes.can_bear(layer.threats))
    is_weak = layer.past == :yours and F64(hardy) < F64(eggs.size) / 4.0
    expect clue.contains("Few of its eggs") == is_weak
    if is_weak {
      calm = with_replaced(calm, layer, Layer { ..layer, threats: Levels {} })
    }
  }

  calm
}

test "through two eras, whatever is hatched, the advice is as if each weak layer had been calm" {
  (seed, style) = (u32(each(0..3)), each(Style.all))
  var game = played(seed, style, 240)
  for _ in 0..14 {
    game.begin_next_era()
    game.begin_year()
    pass_days(edit game, 30)
    game.take_core(game.fountain.mud.holes.size % 16) catch _ {}
    calm = without_false_leads(game)
    expect advice(game) == advice(calm)
    for layer in 0..game.fountain.mud.layers.size {
      if game.fountain.mud.cored_from(layer).is_empty() { continue }
      expect advice_for_hatchling(game, layer) == advice_for_hatchling(calm, layer)
    }
  }
}

fn advice_for_hatchling(take game: Game, layer: Size) -> Text {
  for slot in 0..5 { game.empty_jar(slot) }
  hatch_from(edit game, layer)
  advice(game)
}

test "the advice still counts on a hatchling from a summer whose eggs could bear it" {
  var game = come_back(0, :release_ancestors)
  hatch_from(edit game, 7)
  expect clues(game.fountain.mud)[7] == "Silt from a year of heat"
  expect advice(game).starts_with("2200 brings heat. Give Greta a few days")
}

test "through two eras, the advice can be followed, wastes no test and spares the lines it needs" {
  set_time_limit(240s)
  var game = Game(u32(each(40..46)))
  for _ in 0..2 {
    follow_era(edit game, 2, check_advice)
    game.begin_next_era()
  }
}

test "that holds too if the player makes moves of her own" (seed: u8, moves: [Meddling; 45]) {
  set_time_limit(240s)
  var game = Game(seed)
  for move in moves {
    game.begin_year()
    make(edit game, move) catch _ {}
    for _ in 0..3 {
      check_advice(game, advice(game))
      if not follow(edit game, advice(game)) { break }
    }

    wait_days(edit game, 4)
  }
}

test "the advice is the same whatever the untested genes are" {
  var game = in_fourth_autumn(salt: 3)
  game.bring_males(0, 4)
  for _ in 0..6 {
    for salt in [0, 9] {
      expect advice(rewritten(game, `"salt":3`, "\"salt\":{salt}")) == advice(game)
    }

    while not follow(edit game, advice(game)) { wait_days(edit game, 1) }
  }
}
