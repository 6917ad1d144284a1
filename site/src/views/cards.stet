// The cards that lie over the fountain while time stands still.
import ../dialogs
import ../pace
import ../rules/census { Outcome, fleas_to_win, stars_in_summer }
import ../rules/seasons { describe, years_in_era }
import ../session
import ./parts { Stars }

const most_stars = years_in_era * stars_in_summer

pub view Cards() {
  match session.game.phase() {
    :dry => <Opening/>
    :running => if pace.speed == :paused {
      <button class="paused" on.click={pace.set_speed(:steady)}>"Paused. Click to go on."</button>
    }
    :winter => <WinterReport/>
    :over => <Ending/>
  }
}

view Card(title: Str, children: view()) {
  <section class="story-card" aria-label={title}>
    <h2>{title}</h2>
    children()
  </section>
}

view Opening() {
  live is_return = session.game.fountain.mud.layers.any(layer => layer.past == :yours)

  <Card title="The fountain is about to run again">
    <p>
      if @is_return {
        "Quiet years have made the water fleas soft once more. But the eggs from your own time are still down there, and now they are the ancestors."
      } else {
        "Water fleas left their eggs in this mud for five centuries. The newest will wake by themselves, but they've only known easy times, and hard summers are coming. Their ancestors have seen it all before."
      }
    </p>
    <button class="primary" on.click={pace.start_year()}>"Let the water in"</button>
  </Card>
}

table verdict(stars: Int) -> Str {
  0    => "The summer was too much for them"
  1    => "The ancestors held the fountain"
  else => "The descendants came through"
}

view WinterReport() {
  live game = session.game
  live mud = @game.fountain.mud

  summer = @game.this_summer() else return
  outcome = @game.outcome(summer) else return

  <Card title={verdict(outcome.stars())}>
    <Stars count={outcome.stars()}/>
    <Tally outcome={outcome}/>
    <p class="laid">
      "{@mud.buried_in(@mud.layers.size - 1).with_noun("new egg lies", "new eggs lie")} under the ice. "
      "Next summer brings {describe(@game.summers[summer + 1])}."
    </p>
    <button class="primary" on.click={pace.start_year()}>"Begin spring"</button>
  </Card>
}

view Tally(outcome: Outcome) {
  <p class="tally">
    "Summer's last week had {outcome.fleas.with_noun("flea", "fleas")} at its lowest, and {outcome.heirs} who were descendants or children of both."
    if outcome.stars() < stars_in_summer { " Each count needs {fleas_to_win} for its star." }
  </p>
}

table epitaph(stars: Int) -> Str {
  0..=4  => "A thin, dark layer"
  5..=8  => "The fountain remembers you"
  9..=11 => "A rich seam in the mud"
  else   => "Not one summer was lost"
}

view Ending() {
  live game = session.game

  <Card title={epitaph(@game.stars())}>
    <p class="score">"{@game.stars()} of {most_stars} stars"</p>
    <p class="legacy">
      "Your era leaves {@game.legacy().size.with_noun("egg", "eggs")} asleep in the mud. "
      "{@game.hardy_legacy()} of them could bear heat, fish and salt all at once."
    </p>
    <button class="primary" on.click={await leave_era()}>
      "Return in {@game.next_era_year()}"
    </button>
  </Card>
}

fn leave_era() {
  answer = await dialogs.confirm(
    "Leave your jars behind?",
    "Any fleas and eggs in them will be lost. The eggs in the mud and in your cores will keep.",
    "Leave them",
  )

  if answer is some(asked) { session.begin_next_era(asked) }
}
