// The saved game, and the moves that the page makes on it.
import storage
import widgets/toasts
import ./rules/game { Game, Slot }
import ./rules/genes { Threat }
import ./rules/mud { Column, follows }
import ./rules/refusal { Refusal }
import ./rules/subject { Subject }

var first_game = new_game()

// Every move is made on the newest saved game, so two tabs can't each hatch the same egg.
live saved = storage.slot("fountain", @first_game, on.outside_change: @revision += 1)
pub live game = @saved.value
pub live is_save_unreadable = @saved.is_unreadable

// This goes up whenever the game changes, which tells the still pictures to paint again.
pub var revision = 0

// What to call the line that hatched with that name.
pub fn name_of(line: Str) -> Text { @game.nicknames.in_text(line) }

// This is only for a field, a spoken label, or a box that she has to herself.
pub fn bare_name_of(line: Str) -> Text { @game.nicknames.shown(line) }

fn new_game() -> Game { Game(u32(Random.below(1_000_000_000))) }

// Returns false if it's refused.
pub fn start_over(asked: Subject) -> Bool {
  fresh = new_game()
  @saved.change((edit game) => replace_fountain(edit game, asked, fresh)) catch refusal {
    tell(refusal)
    return false
  }

  @revision += 1
  true
}

fn replace_fountain(edit game: Game, asked: Subject, fresh: Game) {
  claim succeeds == (old game.seed == asked.seed)
  claim identical(game, if succeeds { fresh } else { old game })

  asked.check_fountain(game)
  game = fresh
}

fn tell(refusal: Refusal) { toasts.show(refusal.message, kind: :warning) }

// Every move goes through here. If it's refused, the player is told why.
fn play<R: Owned>(move: pure fn(edit Game) -> R fails Refusal) -> ignorable R? {
  answer = @saved.change((edit game) => make_move(edit game, move)) catch refusal {
    tell(refusal)
    return none
  }

  @revision += 1
  answer
}

// A move that answers a question is refused unless it's still the fountain that was asked about.
fn play_answer(asked: Subject, move: pure fn(edit Game) fails Refusal) {
  play((edit game) => {
    asked.check_fountain(game)
    move(edit game)
  })
}

// Game's claims cover its methods, but a move could also put a whole other game in its place.
fn make_move<R: Owned>(edit game: Game, move: pure fn(edit Game) -> R fails Refusal) -> R {
  claim follows(old game.fountain.mud, game.fountain.mud)

  move(edit game)
}

pub fn pass_day() { play((edit game) => game.pass_day()) }
pub fn begin_year() { play((edit game) => game.begin_year()) }

pub fn begin_next_era(asked: Subject) {
  play((edit game) => {
    asked.check_era(game)
    game.begin_next_era()
  })
}

// Returns false if it's refused.
pub fn take_core(column: Column) -> Bool { play((edit game) => game.take_core(column)) is not none }

// Returns the hatchling's place, or none if it's refused.
pub fn hatch(id: Size) -> Slot? { play((edit game) => game.hatch(id)) }

// These take the name that a line hatched with, and not her place, since another tab may have put a
// new line in her jar.
pub fn hatch_from_jar(line: Str) -> Slot? {
  play((edit game) => game.hatch_from_jar(game.slot_of(line)))
}

pub fn set_fed(line: Str, is_fed: Bool) {
  play((edit game) => game.set_fed(game.slot_of(line), is_fed))
}

pub fn bring_males(asked: Subject, line: Str, father: Str) {
  play_answer(asked, (edit game) => game.bring_males(game.slot_of(line), game.slot_of(father)))
}

pub type MalesOutcome = brought | refused | needs_a_yes

// Brings them only if that loses nothing in the newest saved game.
pub fn try_males(line: Str, father: Str) -> MalesOutcome {
  outcome = play((edit game) => {
    (slot, from) = (game.slot_of(line), game.slot_of(father))
    if game.has_nothing_to_lose(slot) {
      game.bring_males(slot, from)
      MalesOutcome.brought
    } else {
      MalesOutcome.needs_a_yes
    }
  })

  outcome else :refused
}

pub fn run_test(line: Str, threat: Threat) {
  play((edit game) => game.run_test(game.slot_of(line), threat))
}

pub fn release(line: Str) { play((edit game) => game.release(game.slot_of(line))) }

pub fn empty_jar(asked: Subject, line: Str) {
  play_answer(asked, (edit game) => game.empty_jar(game.slot_of(line)))
}

pub fn rename(asked: Subject, line: Str, typed: Str) {
  play_answer(asked, (edit game) => game.rename(line, typed))
}
