// A player who does just what the advice says, and knows nothing but its words.
import ./advice { advice }
import ./game { Game }
import ./genes { Threat }
import ./history { clues }
import ./mud { columns }
import ./seasons { years_in_era }

// Makes the move that those words ask for. Returns false if they only say to wait.
pub fn follow(edit game: Game, words: Str) -> Bool {
  text = words.lower_ascii()
  for name in game.lines().map(jar => jar.name) {
    if not words.contains("empty {name}'s jar") { continue }
    game.empty_jar(game.slot_of(name))
    return true
  }

  if text.contains("take a core") {
    game.take_core((game.fountain.mud.holes.size * 7) % columns) catch _ {
      core_anywhere(edit game)
    }

    return true
  }

  if egg_meant(game, text) is some(id) {
    _ = game.hatch(id)
    return true
  }

  for name in game.lines().map(jar => jar.name) {
    if follow_for(edit game, text, name) { return true }
  }

  false
}

fn core_anywhere(edit game: Game) {
  egg = game.fountain.mud.eggs.first_where(it => it.stage == :buried) else panic("the mud is bare")
  game.take_core(egg.column)
}

fn egg_meant(game: Game, text: Str) -> Int? {
  mud = game.fountain.mud
  (_, riddle) = text.cut_text("hatch an egg from a layer that knew ")
  for i, layer in mud.layers {
    is_meant = if riddle is some(rest) {
      (threats, _) = rest.cut('.')
      not clues(mud)[i].contains("Few of its eggs")
        and Threat.all.all(it => not threats.contains(it.name) or layer.threats.against(it) >= 7)
    } else {
      ["an egg", "a descendant"].any(egg => text.contains("hatch {egg} from {layer.year}"))
    }

    if is_meant and mud.cored_from(i).first() is some(id) { return id }
  }

  none
}

fn follow_for(edit game: Game, text: Str, line: Str) -> Bool {
  (name, slot) = (line.lower_ascii(), game.slot_of(line))
  father = game.lines().map(jar => jar.name).first_where(other => {
    text.contains("cross {name} with {other.lower_ascii()}.")
      or text.contains(
        ". {name} can bear it, which is worth one star. for two, cross her with {other.lower_ascii()}."
      )
  })

  if Threat.all.first_where(it => text.contains("test {name} for {it.name}")) is some(threat) {
    game.run_test(slot, threat)
  } else if father is some(other) {
    game.bring_males(slot, game.slot_of(other))
  } else if text.contains("hatch one of the eggs in {name}'s jar") {
    _ = game.hatch_from_jar(slot)
  } else if text.contains("feed {name},") {
    game.set_fed(slot, true)
  } else if text.contains(". {name} can bear it. release her line soon") {
    _ = game.release(slot) catch _ { return false }
  } else {
    return false
  }

  true
}

// Makes each move that the advice has for today. `check` sees each piece.
pub fn follow_today(edit game: Game, check: fn(Game, Str)) {
  for _ in 0..20 {
    words = advice(game)
    check(game, words)
    if not follow(edit game, words) { return }
  }

  panic("the advice goes round in circles")
}

// Follows it each day, until that many of the era's days have passed.
pub fn follow_until(edit game: Game, days: Int) {
  while game.censuses.size < days {
    game.begin_year()
    follow_today(edit game, (_, _) => {})
    game.pass_day()
  }
}

// Plays the rest of the era, and looks at the advice once in so many days.
pub fn follow_era(edit game: Game, days_between: Int, check: fn(Game, Str)) {
  while game.phase() != :over {
    game.begin_year()
    if game.day % days_between == 0 { follow_today(edit game, check) }
    game.pass_day()
  }
}

// The fewest stars that each summer may earn over forty seeds, so that breeding for the late
// summers isn't paid for by the early ones.
const fewest_stars = [80, 76, 80, 80, 12, 2]

test "following only the advice saves the last summer, and most of the others' stars" {
  set_time_limit(240s)
  days_between = each(1, 5)
  var stars = List.filled(years_in_era, 0), saved = 0
  for seed in 0..40 {
    var game = Game(u32(seed))
    follow_era(edit game, days_between, (_, _) => {})
    for summer in 0..years_in_era { stars[summer] += game.outcome(summer)?.stars() else 0 }
    if game.outcome(years_in_era - 1)?.stars() is some(1 | 2) { saved += 1 }
  }

  expect saved >= 30
  if days_between == 1 { expect saved == 40 and stars.sum() >= 470 }
  for summer, fewest in fewest_stars { expect stars[summer] >= fewest }
}
