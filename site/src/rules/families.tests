// The family that the stud book's tests share, reared in a real game.
import ./game { Game, Slot }
import ./genes { Level, Levels, Threat }
import ./moves { wait_days }
import ./mud { Egg }
import ./players { played }
import ./samples { purebred }
import ./saves { with_replaced }

pub const heat_and_fish = Levels { heat: 7, fish: 7 }

// Hatches a line with those scores, from an egg that's slipped into that layer.
pub fn hatch_made_up(edit game: Game, scores: Levels, layer: Size) -> Slot {
  mud = game.fountain.mud
  egg = Egg { genes: purebred(scores, mud.layers[layer].year), layer, column: 0, stage: :cored }
  id = mud.eggs.size
  game = with_replaced(game, mud.eggs, mud.eggs + [egg])
  game.hatch(id)
}

// Hatches an egg from that cross, and returns her jar's place.
pub fn breed(edit game: Game, mother: Str, father: Str) -> Slot {
  slot = game.slot_of(mother)
  game.bring_males(slot, game.slot_of(father))
  while game.jars[slot]?.eggs.is_empty() == true { wait_days(edit game, 1) }
  game.hatch_from_jar(slot)
}

pub fn test_line(edit game: Game, name: Str, threats: [Threat]) {
  slot = game.slot_of(name)
  for threat in threats {
    while (game.jars[slot]?.count() else 0) < 8 { wait_days(edit game, 1) }
    game.run_test(slot, threat)
  }
}

// Agnes, Berta and Dido are from old layers, and Clara is Agnes × Berta. They stand on the shelf in
// the order of their names. The fifth summer brings heat and fish. `salt` is the founders' score
// for that.
fn founders_and_clara(days_before: Int = 1, salt: Level = 0) -> Game {
  var game = played(2, :watch, days_before)
  _ = hatch_made_up(edit game, Levels { heat: 8, fish: 0, salt }, 1)
  _ = hatch_made_up(edit game, Levels { heat: 1, fish: 2, salt }, 5)
  _ = breed(edit game, "Agnes", "Berta")
  _ = hatch_made_up(edit game, Levels { heat: 0, fish: 7, salt }, 2)
  game
}

fn test_founders(edit game: Game) {
  for name in ["Agnes", "Berta", "Dido"] { test_line(edit game, name, [:heat, :fish]) }
}

// Just those four, with the founders tested for heat and fish. Dido's males are visiting Clara's
// jar, which holds two eggs.
pub fn four_lines() -> Game {
  var game = founders_and_clara()
  test_founders(edit game)
  (clara, dido) = (game.slot_of("Clara"), game.slot_of("Dido"))

  // New males rinse the jar, until there's a day on which just two eggs are laid.
  while game.jars[clara]?.visitors is none or game.jars[clara]?.eggs.size != 2 {
    game.bring_males(clara, none)
    game.bring_males(clara, dido)
    wait_days(edit game, 1)
  }

  game
}

// Edda, who is Dido × Berta, fills the shelf. None of the five has had a test.
pub fn untested_family(days_before: Int = 1, salt: Level = 0) -> Game {
  var game = founders_and_clara(days_before: days_before, salt: salt)
  _ = breed(edit game, "Dido", "Berta")
  game
}

// The same five, with the founders tested for heat and fish.
pub fn family(days_before: Int = 1, salt: Level = 0) -> Game {
  var game = untested_family(days_before: days_before, salt: salt)
  test_founders(edit game)
  game
}

// That family in the fourth autumn, when heat and fish come next.
pub fn in_fourth_autumn(salt: Level = 0) -> Game {
  var game = family(days_before: 150, salt: salt)
  wait_days(edit game, 230 - game.censuses.size)
  game
}
