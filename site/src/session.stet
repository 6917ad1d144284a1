// The game that's being played, and the clock that moves it on.
import browser
import storage
import widgets/dialog
import widgets/toasts
import ./rules/game { Game, Slot }
import ./rules/genes { Threat }
import ./rules/mud { Column, follows }
import ./rules/refusal { Refusal }
import ./rules/subject { Subject }

pub table Speed | label: Str | day_length: Duration {
  paused        | "Pause"    | 1s
  steady        | "Play"     | 1s
  fast          | "Fast"     | 250ms
}

var first_game = new_game()

// Every move is made on the newest saved game, so two tabs can't each hatch the same egg.
live saved = storage.slot("fountain", @first_game, on.outside_change: @revision += 1)
pub live game = @saved.value
pub live is_save_unreadable = @saved.is_unreadable

pub var speed = Speed.paused

// This goes up whenever the game changes, which tells the still pictures to paint again.
pub var revision = 0

pub var is_reading_help = false
pub var is_reading_book = false

// The line whose name is being typed.
pub data Renaming { line: Text, asked: Subject }
pub var renaming: Renaming? = none
var is_in_view = true
var open_questions = 0

live is_attending = @is_in_view
  and not (@is_reading_help or @is_reading_book)
  and @open_questions == 0
  and @renaming is none

// The jar that's under the lens.
pub var chosen: Slot = 0

// The summer that crosses are judged by. A year that was picked in another era no longer counts.
var picked_year: Int? = none

pub live judged_summer = @game.hard_summers()
    .first_where(summer => @game.year_of(summer) == @picked_year)
  else @game.summer_to_breed_for()

// What to call the line that hatched with that name.
pub fn name_of(line: Str) -> Text { @game.nicknames.in_text(line) }

// This is only for a field, a spoken label, or a box that she has to herself.
pub fn bare_name_of(line: Str) -> Text { @game.nicknames.shown(line) }

fn new_game() -> Game { Game(u32(Random.below(1_000_000_000))) }

pub fn start_over(asked: Subject) {
  fresh = new_game()
  @saved.change((edit game) => replace_fountain(edit game, asked, fresh)) catch refusal {
    return tell(refusal)
  }

  @revision += 1
  @chosen = 0
  @picked_year = none
  @is_reading_help = false
}

fn replace_fountain(edit game: Game, asked: Subject, fresh: Game) {
  claim succeeds == (old game.seed == asked.seed)
  claim identical(game, if succeeds { fresh } else { old game })

  asked.check_fountain(game)
  game = fresh
}

pub fn set_speed(wanted: Speed) { @speed = wanted }
pub fn show_help(is_shown: Bool) { @is_reading_help = is_shown }
pub fn show_book(is_shown: Bool) { @is_reading_book = is_shown }
pub fn show_rename(line: Str) { @renaming = Renaming { line, asked: Subject(@game) } }
pub fn close_rename() { @renaming = none }
pub fn judge_by(summer: Int) { @picked_year = @game.year_of(summer) }
pub fn choose(slot: Slot) { @chosen = slot }

// Asks before something is thrown away. A yes comes with what it was about, and a no is none. No
// days pass meanwhile, since Pause is out of reach.
pub fn confirm(question: Str, detail: Str, accept: Str) -> Subject? {
  asked = Subject(@game)
  @open_questions += 1
  _answered = on_exit(() => @open_questions -= 1)
  is_sure = await dialog.confirm(question, detail: detail, accept: accept, is_destructive: true)
  if is_sure { asked } else { none }
}

fn tell(refusal: Refusal) { toasts.show(refusal.message, kind: :warning) }

// Every move goes through here. If it's refused, the player is told why.
fn play<R: Owned>(move: pure fn(edit Game) -> R fails Refusal) -> ignorable R? {
  answer = @saved.change((edit game) => make_move(edit game, move)) catch refusal {
    tell(refusal)
    return none
  }

  @revision += 1
  answer
}

// Game's claims cover its methods, but a move could also put a whole other game in its place.
fn make_move<R: Owned>(edit game: Game, move: pure fn(edit Game) -> R fails Refusal) -> R {
  claim follows(old game.fountain.mud, game.fountain.mud)

  move(edit game)
}

// Nobody should lose a summer while they're looking at another tab.
task watch_visibility {
  loop {
    @is_in_view = Window.is_visible()
    await Window.wait_for(["visibilitychange"])
  }
}

// A browser has no lock on its storage, so a day that another window saved could overwrite a move
// made in this one. Its clock is stopped at the press, which comes a moment before the move.
task pause_other_windows {
  channel = BroadcastChannel("fountain")
  window.on_pointerdown(_ => channel.post_message(none), capture: true)
  window.on_keydown(_ => channel.post_message(none), capture: true)
  loop {
    _ = await channel.next_message()
    @speed = :paused
  }
}

task pass_days {
  run while @speed != :paused and @is_attending and @game.phase() == :running
  restart on @speed

  loop {
    await sleep(@speed.day_length)
    play((edit game) => game.pass_day())
  }
}

pub fn begin_year() {
  play((edit game) => game.begin_year())
  @speed = :steady
}

pub fn begin_next_era(asked: Subject) {
  play((edit game) => {
    asked.check_era(game)
    game.begin_next_era()
  })
}

pub fn take_core(column: Column) {
  if play((edit game) => game.take_core(column)) is not none { Window.scroll_into_view("tray") }
}

pub fn hatch(id: Size) {
  show_hatchling(play((edit game) => game.hatch(id)) else return)
}

// In style.css's two columns, the advice covers the shelf once a core has scrolled the page.
fn show_hatchling(slot: Slot) {
  @chosen = slot
  if Window.matches_media("(min-width: 981px)") { Window.scroll("html", 0, 0) }
}

// These take the name that a line hatched with, and not her place, since another tab may have put a
// new line in her jar.
pub fn hatch_from_jar(line: Str) {
  show_hatchling(play((edit game) => game.hatch_from_jar(game.slot_of(line))) else return)
}

pub fn set_fed(line: Str, is_fed: Bool) {
  play((edit game) => game.set_fed(game.slot_of(line), is_fed))
}

pub fn bring_males(asked: Subject, line: Str, father: Str) {
  play((edit game) => {
    asked.check_fountain(game)
    game.bring_males(game.slot_of(line), game.slot_of(father))
  })
}

pub type MalesOutcome = brought | refused | needs_a_yes

// Brings them only if that loses nothing in the newest saved game.
pub fn try_males(line: Str, father: Str) -> MalesOutcome {
  outcome = play((edit game) => {
    (slot, from) = (game.slot_of(line), game.slot_of(father))
    if game.has_nothing_to_lose(slot) {
      game.bring_males(slot, from)
      MalesOutcome.brought
    } else {
      MalesOutcome.needs_a_yes
    }
  })

  outcome else :refused
}

pub fn run_test(line: Str, threat: Threat) {
  play((edit game) => game.run_test(game.slot_of(line), threat))
}

pub fn release(line: Str) { play((edit game) => game.release(game.slot_of(line))) }

pub fn empty_jar(asked: Subject, line: Str) {
  play((edit game) => {
    asked.check_fountain(game)
    game.empty_jar(game.slot_of(line))
  })
}

pub fn rename(asked: Subject, line: Str, typed: Str) {
  play((edit game) => {
    asked.check_fountain(game)
    game.rename(line, typed)
  })
}
