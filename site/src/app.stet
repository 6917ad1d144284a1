// Sleepers in the Fountain. The rules are in rules/, the drawings in art/ and the controls in
// views/.
import icons { Icon }
import widgets/dialog
import widgets/toasts
import widgets/tooltips
import ./dialogs
import ./rules/advice { advice }
import ./rules/game { Game }
import ./rules/genes { Year }
import ./rules/names { Nicknames }
import ./rules/subject { Subject }
import ./session
import ./views/almanac { Almanac }
import ./views/bench { Bench }
import ./views/cards { Cards }
import ./views/clock { Clock }
import ./views/help { Help }
import ./views/rename { RenameDialog }
import ./views/scene { Scene }
import ./views/stud_book { StudBook }
import ./views/tray { Tray }

// A line, an era or a whole fountain is thrown away only once the player has said yes, to a
// question about that very fountain. Leaving an era needs a yes about that era, too.
claim before Game.empty_jar(game) { has_said_yes(game.seed, none) }
claim before Game.begin_next_era(game) { has_said_yes(game.seed, game.home_year()) }
claim before session.start_over(asked) { has_said_yes(asked.seed, asked.era) }

// So are a jar's eggs, and visiting males who are the last of their line.
claim before Game.bring_males(game, slot, _) {
  has_said_yes(game.seed, none) or game.has_nothing_to_lose(slot)
}

// With none for `era`, any of the fountain's eras will do.
spec fn has_said_yes(seed: u32, era: Year?) -> Bool {
  dialog.confirm returned true and any dialogs.confirm returned some(asked) {
    asked.seed == seed and (era is none or era == asked.era)
  }
}

// A rename throws nothing away and has a dialog of its own, but it keeps to its fountain too.
claim before Game.rename(game) {
  any Subject.check_fountain(asked, _) returned _ { asked.seed == game.seed }
}

// Every question is asked in the way that holds the clock.
claim never uses dialog.confirm except [dialogs.confirm]

// Nothing else writes the saved game, and no move swaps it for a new one, in which eggs that have
// hatched would be whole again.
claim never uses Game.new except [session.new_game]
claim never uses Storage.set except [session.play, session.start_over]

// A nickname is looked up only to show it or to change it, so no other move can go by one.
claim never uses Nicknames.shown except [Nicknames.in_text, session.bare_name_of, Game.rename]
claim never uses Nicknames.in_text except [advice, session.name_of]

view Page() {
  <div class="page dark">
    <header>
      <h1>"Sleepers in the Fountain"</h1>
      <Clock/>
      <StudBook/>
      <Help/>
    </header>
    if session.is_save_unreadable {
      <p class="alert warning" role="alert">
        "Your saved fountain can't be read. Your next move will replace it with this one."
      </p>
    }
    <main>
      <div class="outdoors">
        <div class="stage">
          <Scene/>
          <Cards/>
        </div>
        <Almanac/>
      </div>
      <div class="indoors">
        <p class="advice" role="status"><Icon name={icons.feather}/>{advice(session.game)}</p>
        <Bench/>
        <Tray/>
      </div>
    </main>
    <RenameDialog/>
    <dialog.ConfirmDialog/>
    <toasts.ToastList/>
    <tooltips.Tooltips/>
  </div>
}
