// Sleepers in the Fountain. The rules are in rules/, the drawings in art/ and the controls in
// views/.
import icons { Icon }
import widgets/dialog
import widgets/toasts
import widgets/tooltips
import ./rules/advice { advice }
import ./session
import ./views/almanac { Almanac }
import ./views/bench { Bench }
import ./views/cards { Cards }
import ./views/clock { Clock }
import ./views/help { Help }
import ./views/scene { Scene }
import ./views/tray { Tray }

view Page() {
  <div class="page dark">
    <header>
      <h1>"Sleepers in the Fountain"</h1>
      <Clock/>
      <Help/>
    </header>
    <main>
      <div class="outdoors">
        <div class="stage">
          <Scene/>
          <Cards/>
        </div>
        <Almanac/>
      </div>
      <div class="indoors">
        <p class="advice" role="status"><Icon name={icons.feather}/>{advice(session.game)}</p>
        <Bench/>
        <Tray/>
      </div>
    </main>
    <dialog.ConfirmDialog/>
    <toasts.ToastList/>
    <tooltips.Tooltips/>
  </div>
}
