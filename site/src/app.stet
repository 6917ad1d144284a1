// Sleepers in the Fountain. The rules are in rules/, the drawings in art/ and the controls in
// views/.
import widgets/dialog
import widgets/toasts
import ./session
import ./views/almanac { Almanac }
import ./views/bench { Bench }
import ./views/clock { Clock }
import ./views/scene { Scene }
import ./views/tray { Tray }

view Page() {
  <div class="page dark">
    <header>
      <h1>"Sleepers in the Fountain"</h1>
      <Clock/>
    </header>
    <main>
      <div class="outdoors">
        <Scene></Scene>
        <Almanac/>
        if session.game.phase() is :dry | :winter {
          <button class="primary" on.click={session.begin_year()}>"Let the water in"</button>
        }
      </div>
      <div class="indoors">
        <Bench/>
        <Tray/>
      </div>
    </main>
    <dialog.ConfirmDialog/>
    <toasts.ToastList/>
  </div>
}
