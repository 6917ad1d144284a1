// A suggestion for what to do next. It goes only by what the player can see, so it never gives away
// an untested line's genes.
import ./breeding { Cross, Step, jar_to_empty, next_step }
import ./census { fleas_to_win }
import ./game { Game }
import ./genes { Levels, Threat }
import ./jar { Jar }
import ./leads { Lead, ancestor_lead, has_sleeper }
import ./names { Nicknames }
import ./outlook { can_look_past, has_heir_for, is_lost, is_provided_for, line_to_release }
import ./prospects { Prospect, best_bearer, prospects }
import ./seasons { describe, threats_in, years_in_era }

pub fn advice(game: Game) -> Text {
  if game.phase() == :dry {
    return "Each gold speck in the mud is a living egg. The deeper it lies, the longer it has slept."
  }

  bench = prospects(game)
  summer = summer_to_plan_for(game, bench)
    else return "The last summer is over. Your era's eggs now sleep in the mud with all the rest."
  threats = game.summers[summer]
  plan = plan_for(game, bench, summer)
  "{game.year_of(summer)} brings {describe(threats)}. {plan}"
}

fn summer_to_plan_for(game: Game, bench: [Prospect]) -> Int? {
  summer = try game.next_summer()
  if summer + 1 < years_in_era and can_look_past(game, bench, summer) { summer + 1 } else { summer }
}

fn plan_for(game: Game, bench: [Prospect], summer: Int) -> Text {
  (threats, names) = (game.summers[summer], game.nicknames)
  if is_lost(game, summer) {
    return "The summer is lost, since its last week has had a day with fewer than {fleas_to_win} fleas."
  }

  if is_provided_for(game, bench, summer) { return "The fountain looks ready." }
  if game.this_summer() == summer and line_to_release(game, bench, summer) is some(line) {
    release = how_to_release(game, line.jar, threats)
    if line.is_heir or not has_heir_for(bench, threats) { return release }
    return "{release} She's worth one star, but is ready sooner."
  }

  bearer = best_bearer(bench, threats)
  step = next_step(game, bench, threats) else {
    line = bearer else return how_to_give_up(game, bench, summer)
    if not line.jar.is_fed { return sentence(how_to_revive(names, line.jar)) }
    release = "{names.in_text(line.jar.name)} can bear it. Release her line that spring"
    later = later_plan(game, bench, summer, line.jar.name)
      else return "{release}, since only eggs outlast a winter."
    return "{release}. {later}"
  }

  room = how_to_make_room(game, bench, step, threats, bearer?.jar.name)
  words = how_to_take(game, step, threats)

  // A step that begins with a name keeps it just as it was typed.
  is_name_first = step is :cross(cross) and cross.is_made() and not cross.has_eggs()
  order = if is_name_first { words } else { sentence(words) }
  if bearer is some(ancestor) {
    is_begun = step is :run_test(_, _) or (step is :cross(cross) and cross.is_made())
    if is_begun { return "{order}{room}" }
    her_step = match step {
      :cross(cross) if cross.mother.name == ancestor.jar.name => how_to_pair(names, cross, "her")
      else => words
    }

    return "{names.in_text(ancestor.jar.name)} can bear it, which is worth one star. For two, {her_step}{room}"
  }

  match step {
    :find_match(_) => "{how_to_find(game, threats)}{room}"
    :find_parent(_, _) if ancestor_lead(game, threats) is none => {
      "{how_to_find(game, threats)} {order}{room}"
    }
    else => "{order}{room}"
  }
}

fn how_to_release(game: Game, jar: Jar, threats: Levels) -> Text {
  names = game.nicknames
  name = names.in_text(jar.name)
  if jar.tested.is_empty() {
    // Any test will do, so it may as well be one that tells something.
    copies = game.bench_book().copies(jar.name)
    threat = (threats_in(threats) + Threat.all).min_by(it => copies.against(it).score() is not none)
      else panic("there are three threats")
    return "{name} can bear it, but release needs a real test. {sentence(how_to_test(names, jar, threat))}"
  }

  if not jar.is_fed and not jar.has_flea_to_spare() { return sentence(how_to_revive(names, jar)) }

  if game.season() == :summer and not jar.has_flea_to_spare() {
    return "{name} can bear it, but has no flea to spare. Give her a few days to clone herself."
  }

  "{name} can bear it. Release her line soon, so that it has time to multiply."
}

fn how_to_give_up(game: Game, bench: [Prospect], summer: Int) -> Text {
  if game.is_last_year() {
    return "There's no step left to take for it. No egg that you can still get is a match, and no cross is known to give one."
  }

  verdict = "No old egg is a match for that, and no cross is known to give one."
  later = later_plan(game, bench, summer, none) else return verdict
  "{verdict} {later}"
}

// A step for the first of the later summers that needs one. If that has to wait for cores, another
// summer's can go ahead.
fn later_plan(game: Game, bench: [Prospect], after: Int, bearer: Str?) -> Text? {
  var waiting: Text? = none
  for summer in after + 1..years_in_era {
    (year, threats) = (game.year_of(summer), game.summers[summer])
    step = next_step(game, bench, threats) else {
      if best_bearer(bench, threats) is some(line) and not line.jar.is_fed {
        return "For {year}, {how_to_revive(game.nicknames, line.jar)}"
      }

      continue
    }

    room = how_to_make_room(game, bench, step, threats, bearer)
    plan = "For {year}, {how_to_take(game, step, threats)}{room}"
    if not step.waits_for_cores(game) { return plan }
    if waiting is none { waiting = plan }
  }

  waiting
}

fn how_to_find(game: Game, threats: Levels) -> Text {
  proved require if ancestor_lead(game, threats) is some(lead) { lead.is_in_reach(game) }

  // The player is sent to her cores, or else to the mud, just when there's a good lead there.
  claim result.starts_with("Read the clues") == has_sleeper(game, threats, :cored)
  claim result.starts_with("No old egg")
    == not (has_sleeper(game, threats, :cored) or has_sleeper(game, threats, :buried))

  lead = ancestor_lead(game, threats) else return "No old egg is a match for that."
  if lead.is_cored {
    return "Read the clues in your cores, and hatch an egg from a layer that knew {describe(threats)}."
  }

  if game.cores_left == 0 {
    return "The eggs that you need are still buried, until {next_cores(game)}."
  }

  "The descendants have never met that, but their ancestors did. Click the mud to take a core."
}

// This and the others that it calls have no capital, so that they can follow "For 2031, ".
fn how_to_take(game: Game, step: Step, threats: Levels) -> Text {
  proved require step.can_be_taken(game)

  match step {
    :run_test(jar, threat) if jar.has_enough_to_test() => {
      "{how_to_test(game.nicknames, jar, threat)} A score of {threats.against(threat)} is safe."
    }
    :run_test(jar, threat) => how_to_test(game.nicknames, jar, threat)
    :cross(cross) => how_to_cross(game.nicknames, cross)
    :find_match(lead) => "{how_to_get(game, lead, "an egg")}."
    :find_parent(lead, threat) =>
      "{how_to_get(game, lead, "an egg")}, a layer that knew {threat.name}."
    :find_descendant(lead) => "{how_to_get(game, lead, "a descendant")} to cross with."
  }
}

fn how_to_get(game: Game, lead: Lead, egg: Str) -> Text {
  proved require lead.is_in_reach(game)

  if lead.is_cored { return "hatch {egg} from {lead.year}" }
  if game.cores_left > 0 { return "take a core, to find {egg} from {lead.year}" }
  "wait for {next_cores(game)}, to find {egg} from {lead.year}"
}

// Whatever speaks of them has to prove that they'll come.
fn next_cores(game: Game) -> Str {
  proved require not game.is_last_year()

  "next spring's cores"
}

fn how_to_test(names: Nicknames, jar: Jar, threat: Threat) -> Text {
  name = names.in_text(jar.name)
  if jar.has_enough_to_test() { return "test {name} for {threat.name}." }
  if not jar.is_fed { return how_to_revive(names, jar) }
  "give {name} a few days to clone herself, and then test her for {threat.name}."
}

fn how_to_revive(names: Nicknames, jar: Jar) -> Text {
  "feed {names.in_text(jar.name)}, or her line will die out."
}

fn how_to_cross(names: Nicknames, cross: Cross) -> Text {
  mother = names.in_text(cross.mother.name)
  if cross.has_eggs() { return "hatch one of the eggs in {mother}'s jar." }
  if cross.is_made() {
    return "{mother} will lay resting eggs once her jar is crowded or hungry."
  }

  how_to_pair(names, cross, mother)
}

fn how_to_pair(names: Nicknames, cross: Cross, mother: Str) -> Text {
  odds = "An egg's chance of bearing {describe(cross.threats)} is {cross.chance.text()}."
  "cross {mother} with {names.in_text(cross.father)}. {odds}"
}

// This is empty unless the step hatches an egg and every jar is in use. It spares `bearer`, the
// line that the player is being told can bear the coming summer.
fn how_to_make_room(
  game: Game,
  bench: [Prospect],
  step: Step,
  threats: Levels,
  bearer: Str?,
) -> Text {
  var kept = List<Text>(), needs_jar = step.lead()?.is_cored == true
  if bearer is some(name) { kept.push(name) }
  if step is :cross(cross) and cross.has_eggs() {
    kept.push(cross.mother.name)
    needs_jar = true
  }

  if not needs_jar or game.jars.any(jar => jar is none) { return "" }
  to_come = game.summers[(game.next_summer() else years_in_era)..]
  spare = jar_to_empty(bench, to_come, threats, kept) else return ""
  " To make room, first empty {game.nicknames.in_text(spare.jar.name)}'s jar."
}

fn sentence(words: Str) -> Text { words[..1].upper_ascii() + words[1..] }
