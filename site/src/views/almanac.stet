// How the fountain is doing, and the summers that lie ahead of it.
import browser
import ../art/chart { chart_width, draw_chart }
import ../art/pen { paint_on_change }
import ../rules/census { fleas_to_win }
import ../rules/genes { Kin, Levels }
import ../rules/seasons { describe, threats_in }
import ../session
import ./parts { Gauges, Stars, ThreatIcon }

pub view Almanac() {
  live game = session.game

  <section class="panel almanac" aria-label="Almanac">
    <div class="today">
      <ul class="census">
        for kin in Kin.all {
          <li class="kin-{kin.name}"><b>"{@game.census().count(kin)}"</b>" {kin.plural}"</li>
        }
      </ul>
      <Gauges water={@game.fountain.water}/>
    </div>
    <ol class="summers">
      for summer, threats in @game.summers key summer {
        <Summer summer={summer} threats={threats}/>
      }
    </ol>
    <canvas
      id="chart"
      role="img"
      aria-label="A chart of the fleas in the fountain, day by day"
      on.mount={
        await paint_on_change(
          element,
          chart_width,
          () => session.revision,
          pen => draw_chart(pen, session.game),
        )
      }
    ></canvas>
    <footer class="muted">
      <small>
        "Keep {fleas_to_win} fleas alive through each summer's last week: the white bar."
      </small>
      if @game.next_summer() is some(summer) and @game.phase() == :running {
        <small class="readiness">
          "{@game.count_ready(summer)} of {@game.census().total()} can bear the summer of {@game.year_of(summer)}"
        </small>
      }
    </footer>
  </section>
}

view Summer(summer: Int, threats: Levels) {
  live game = session.game
  live faced = threats_in(threats)

  <li aria-current={@game.this_summer() == summer}>
    <span class="year">"{@game.year_of(summer)}"</span>
    if @game.outcome(summer) is some(outcome) { <Stars count={outcome.stars()}/> }
    <span class="threats" data-tip={describe(threats)}>
      for threat in @faced { <ThreatIcon threat={threat}/> }
      <span class="forecast" class.sr-only={@faced.size > 1}>{describe(threats)}</span>
      if @faced.first() is some(threat) { <span>"{threats.against(threat)}"</span> }
    </span>
  </li>
}
