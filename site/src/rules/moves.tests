// Moves that the tests of several files make on a game.
import random { Rng }
import ./game { Game, Slot }
import ./genes { Threat }
import ./mud { Column }
import ./names { line_name }

// The days stop at winter, as they do on the page.
pub fn pass_days(edit game: Game, days: Int) {
  for _ in 0..days { game.pass_day() }
}

// These go on through any winter, by beginning each year as it comes.
pub fn wait_days(edit game: Game, days: Int) {
  for _ in 0..days {
    game.begin_year()
    game.pass_day()
  }
}

pub fn cored_eggs(game: Game) -> List<Int> {
  eggs = game.fountain.mud.eggs
  List.filled_by(eggs.size, id => id).filter(id => eggs[id].stage == :cored)
}

// Hatches the first of that layer's cored eggs, and returns her jar's place.
pub fn hatch_from(edit game: Game, layer: Size) -> ignorable Slot {
  game.hatch(game.fountain.mud.cored_from(layer)[0])
}

// Every move that a player can try, for tests that play at random.
pub type Move =
  | wait(u8)
  | core(Column)
  | hatch(u8)
  | hatch_from_jar(Slot)
  | run_test(Slot, Threat)
  | release(Slot)
  | feed(Slot)
  | starve(Slot)
  | males(Slot, Slot?)
  | empty(Slot)
  | rename(u8, Text)
  | go_on

// These suit a test that passes the days itself, and finds lines in the advice by their hatching
// names.
pub type Meddling = Move where it is not (:wait(_) | :go_on | :rename(_, _))

// This fails if the game refuses the move.
pub fn make(edit game: Game, move: Move) {
  match move {
    :wait(days) => pass_days(edit game, days % 40)
    :core(column) => game.take_core(column)
    :hatch(pick) => {
      // It's any egg in the cores, or now and then one that may be buried or spent.
      cored = cored_eggs(game)
      _ = game.hatch(cored.get(pick % (cored.size + 1)) else pick)
    }
    :hatch_from_jar(slot) => _ = game.hatch_from_jar(slot)
    :run_test(slot, threat) => game.run_test(slot, threat)
    :release(slot) => _ = game.release(slot)
    :feed(slot) => game.set_fed(slot, true)
    :starve(slot) => game.set_fed(slot, false)
    :males(slot, from) => game.bring_males(slot, from)
    :empty(slot) => game.empty_jar(slot)
    :rename(pick, typed) => game.rename(line_name(pick % 8), typed)
    :go_on => {
      game.begin_year()
      game.begin_next_era()
    }
  }
}

// A move from a seed. Most are releases and tests, since those are what change a summer's course.
pub fn whim(edit rng: Rng) -> Move {
  (slot, threat) = (rng.below(5), Threat.all[rng.below(3)])
  match rng.below(8) {
    0 | 1 | 2 => :release(slot)
    3 | 4 => :run_test(slot, threat)
    5 => :core(rng.below(16))
    6 => :hatch_from_jar(slot)
    else => if rng.chance(0.5) { :feed(slot) } else { :starve(slot) }
  }
}
