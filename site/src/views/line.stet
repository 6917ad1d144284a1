// What's known of the line in one jar, and what can be done with it.
import icons { Icon }
import ../attention
import ../dialogs
import ../rules/book { Book }
import ../rules/copies { Bounds }
import ../rules/game { Slot }
import ../rules/genes { Threat, top_level }
import ../rules/jar { Jar, fewest_to_test, fleas_per_test }
import ../rules/seasons { describe }
import ../session { bare_name_of, name_of }
import ./parts { Gauges, Score, ThreatIcon }
import ./rename { RenameButton }

const hunger_tip = "Hunger brings resting eggs, but no clones will replace those who grow old"

pub view Line(slot: Slot, jar: Jar) {
  live kin = jar.genes.kin(session.game.home_year())
  live book = session.game.bench_book()

  <div class="portrait">
    <header>
      <div class="title">
        <h3>{bare_name_of(jar.name)}</h3>
        <RenameButton line={jar.name}/>
        <small class="kin kin-{@kin.name}">{@kin.singular}</small>
      </div>
      <p class="muted source">
        match jar.source {
          :dug_up(year) => "From an egg laid in {year}"
          :bred(mother, father) => "Daughter of {name_of(mother)} × {name_of(father)}"
        }
      </p>
    </header>
    for threat in Threat.all {
      <Tolerance jar={jar} threat={threat} bounds={@book.copies(jar.name).against(threat)}/>
    }
  </div>
  <div class="care">
    <Gauges water={jar.water}/>
    <Breeding jar={jar}/>
    <Chances jar={jar} book={@book}/>
    <Parting slot={slot} jar={jar}/>
  </div>
}

view Tolerance(jar: Jar, threat: Threat, bounds: Bounds) {
  <div class="tolerance {threat.name}">
    <span class="threat"><ThreatIcon threat={threat}/>{threat.label}</span>
    if jar.known(threat) is some(level) {
      <span class="pips" aria-hidden="true">
        for pip in 0..top_level { <i class.lit={pip < level}></i> }
      </span>
      <b>"{level}"</b>
    } else {
      <button
        class="small"
        aria-label="Test for {threat.name}"
        data-tip="A test uses up {fleas_per_test} fleas"
        disabled={jar.test_refusal(threat) is not none}
        on.click={session.run_test(jar.name, threat)}
      >
        if jar.has_enough_to_test() {
          "Test {fleas_per_test} fleas"
        } else {
          "Needs {fewest_to_test} fleas"
        }
      </button>
      if bounds.score() is not none { <Score threat={threat} tested={none} bounds={bounds}/> }
    }
  </div>
}

view Breeding(jar: Jar) {
  <div class="breeding">
    // The label's tip is for the pointer, and the switch's for the keyboard.
    <label data-tip={hunger_tip}>
      <input
        type="checkbox"
        role="switch"
        data-tip={hunger_tip}
        checked={jar.is_fed}
        on.change={session.set_fed(jar.name, checked)}
      />
      "Feed"
    </label>
    <select
      aria-label="Father of the resting eggs"
      data-tip="New males rinse out the eggs that are already in the jar"
      value={jar.father_name()}
      on.change={await change_father(jar.name, value)}
    >
      <option value={jar.name}>"Her own males"</option>
      for name in session.game.suitors(jar) {
        // An option would run two plain spaces into one, whatever its style.
        <option value={name}>"Cross with {name_of(name).replace("  ", " \u{a0}")}"</option>
      }
    </select>
    <button
      class="small"
      aria-label="Hatch an egg from this jar"
      disabled={jar.eggs.is_empty()}
      on.click={
        if session.hatch_from_jar(jar.name) is some(slot) { attention.show_hatchling(slot) }
      }
    >
      if jar.eggs.is_empty() { "No eggs yet" } else { "Hatch 1 of {jar.eggs.size}" }
    </button>
  </div>
}

// These stand apart from the list of fathers, where a mere arrow key would bring new males.
view Chances(jar: Jar, book: Book) {
  live game = session.game
  live threats = @game.summers[attention.judged_summer]

  <div class="chances">
    <label>
      "Chance that an egg bears"
      <select value={attention.judged_summer} on.change={attention.judge_by(value)}>
        for summer in @game.hard_summers() {
          <option value={summer}>
            "{@game.year_of(summer)}: {describe(@game.summers[summer])}"
          </option>
        }
      </select>
    </label>
    <ul aria-label="Each father's chance">
      for father in [jar.name] + @game.suitors(jar) {
        <li aria-current={father == jar.father_name()}>
          if father == jar.name { "Her own males " } else { "{name_of(father)} " }
          <b>{book.chance(jar.name, father, @threats).text()}</b>
        </li>
      }
    </ul>
  </div>
}

// The two ways in which fleas leave a jar.
view Parting(slot: Slot, jar: Jar) {
  live refusal = session.game.release_refusal(slot)

  <div class="parting">
    if @refusal is some(reason) {
      <button disabled>"Release"</button>
      <small class="muted why-not">{reason.message}</small>
    } else {
      <button class="primary release" on.click={session.release(jar.name)}>
        <Icon name={icons.droplets}/>
        "Release {(jar.count() - 1).with_noun("flea", "fleas")}"
      </button>
    }
    <button class="ghost end" on.click={await discard(jar.name)}>"Empty jar"</button>
  </div>
}

fn change_father(name: Text, father: Text) {
  if session.try_males(name, father) != :needs_a_yes { return }
  answer = await dialogs.confirm(
    "Change the males in {name_of(name)}'s jar?",
    "Any resting eggs in it will be rinsed out. Visiting males will leave, and can't come back if their own line has gone.",
    "Change them",
  )

  if answer is some(asked) { session.bring_males(asked, name, father) }
}

fn discard(name: Text) {
  answer = await dialogs.confirm(
    "Empty {name_of(name)}'s jar?",
    "Her egg can't hatch again, and any resting eggs in the jar go too.",
    "Empty it",
  )

  if answer is some(asked) { session.empty_jar(asked, name) }
}
