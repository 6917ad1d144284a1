// Sleepers in the Fountain. The rules are in rules/, the drawings in art/ and the controls in
// views/.
import icons { Icon }
import widgets/dialog
import widgets/toasts
import widgets/tooltips
import ./dialogs
import ./rules/advice { advice }
import ./rules/game { Game }
import ./rules/names { Nicknames }
import ./rules/subject { Subject }
import ./session
import ./views/almanac { Almanac }
import ./views/bench { Bench }
import ./views/cards { Cards }
import ./views/clock { Clock }
import ./views/help { Help }
import ./views/rename { RenameDialog }
import ./views/scene { Scene }
import ./views/stud_book { StudBook }
import ./views/tray { Tray }

// A line or a whole fountain is thrown away only once the player has said yes.
claim before Game.empty_jar() { dialog.confirm returned true }
claim before Game.begin_next_era() { dialog.confirm returned true }
claim before session.start_over() { dialog.confirm returned true }

// So are a jar's eggs, and visiting males who are the last of their line.
claim before Game.bring_males(game, slot, _) {
  dialog.confirm returned true or game.has_nothing_to_lose(slot)
}

// Each of those acts only on the fountain that its question was about. So does a rename, whose
// own dialog keeps that.
claim before Game.empty_jar(game) { is_agreed_for(game) }

claim before Game.bring_males(game, slot, _) {
  is_agreed_for(game) or game.has_nothing_to_lose(slot)
}

claim before Game.begin_next_era(game) {
  any dialogs.confirm returned some(asked) {
    asked.seed == game.seed and asked.era == game.home_year()
  }
}

claim before session.start_over(subject) {
  any dialogs.confirm returned some(asked) { asked == subject }
}

claim before Game.rename(game) {
  any Subject.check_fountain(asked, _) returned _ { asked.seed == game.seed }
}

spec fn is_agreed_for(game: Game) -> Bool {
  any dialogs.confirm returned some(asked) { asked.seed == game.seed }
}

// Every question is asked in the way that holds the clock.
claim never uses dialog.confirm except [dialogs.confirm]

// Nothing else writes the saved game, and no move swaps it for a new one, in which eggs that have
// hatched would be whole again.
claim never uses Game.new except [session.new_game]
claim never uses Storage.set except [session.play, session.start_over]

// A nickname is looked up only to show it or to change it, so no other move can go by one.
claim never uses Nicknames.shown except [Nicknames.in_text, session.bare_name_of, Game.rename]
claim never uses Nicknames.in_text except [advice, session.name_of]

view Page() {
  <div class="page dark">
    <header>
      <h1>"Sleepers in the Fountain"</h1>
      <Clock/>
      <StudBook/>
      <Help/>
    </header>
    if session.is_save_unreadable {
      <p class="alert warning" role="alert">
        "Your saved fountain can't be read. Your next move will replace it with this one."
      </p>
    }
    <main>
      <div class="outdoors">
        <div class="stage">
          <Scene/>
          <Cards/>
        </div>
        <Almanac/>
      </div>
      <div class="indoors">
        <p class="advice" role="status"><Icon name={icons.feather}/>{advice(session.game)}</p>
        <Bench/>
        <Tray/>
      </div>
    </main>
    <RenameDialog/>
    <dialog.ConfirmDialog/>
    <toasts.ToastList/>
    <tooltips.Tooltips/>
  </div>
}
