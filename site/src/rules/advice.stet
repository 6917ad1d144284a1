// A suggestion for what to do next, which is plan.stet's choice in words. It goes only by what the
// player can see, so it never gives away an untested line's genes.
import ./breeding { Cross }
import ./census { fleas_to_win }
import ./game { Game }
import ./genes { Level, Levels, Threat }
import ./jar { Jar }
import ./leads { Lead, ancestor_lead, has_sleeper }
import ./names { Nicknames }
import ./plan { Errand, Hurdle, Plan, plan_for, summer_to_plan_for }
import ./prospects { prospects }
import ./seasons { describe }

// Words that can stand alone, or follow others such as "For 2031,". A command begins with its verb,
// and a remark with a line's name, which has to stay just as it was typed.
type Clause = command(Text) | remark(Text)

fn Clause.after(self, opening: Str) -> Text {
  match self {
    :command(words) | :remark(words) => "{opening} {words}"
  }
}

fn Clause.alone(self) -> Text {
  match self {
    :command(words) => words[..1].upper_ascii() + words[1..]
    :remark(words) => words
  }
}

pub fn advice(game: Game) -> Text {
  if game.phase() == :dry {
    return "Each gold speck in the mud is a living egg. The deeper it lies, the longer it has slept."
  }

  bench = prospects(game)
  summer = summer_to_plan_for(game, bench)
    else return "The last summer is over. Your era's eggs now sleep in the mud with all the rest."
  words = put_in_words(game, plan_for(game, bench, summer))
  "{game.year_of(summer)} brings {describe(game.summers[summer])}. {words}"
}

fn put_in_words(game: Game, plan: Plan) -> Text {
  proved require plan.can_be_followed(game)

  names = game.nicknames
  match plan {
    :lost =>
      "The summer is lost, since its last week has had a day with fewer than {fleas_to_win} fleas."
    :provided_for => "The fountain looks ready."
    :release(line, hurdle, false) => how_to_release(names, line, hurdle)
    :release(line, hurdle, true) =>
      "{how_to_release(names, line, hurdle)} She's worth one star, but is ready sooner."
    :second_star(ancestor, errand) =>
      with_room(names, how_to_win_both(game, ancestor, errand), errand)
    :work(errand) => with_room(names, how_to_work(game, errand), errand)
    :hold(line, none) => "{names.in_text(line)} can bear it. Release her line that spring, since only eggs outlast a winter."
    :hold(line, some(later)) => "{names.in_text(line)} can bear it. Release her line that spring. {how_to_look_ahead(game, later)}"
    :no_step(none) => no_way
    :no_step(some(later)) => "{no_way} {how_to_look_ahead(game, later)}"
    :out_of_time => "There's no step left to take for it. No egg that you can still get is a match, and no cross is known to give one."
  }
}

const no_way = "No old egg is a match for that, and no cross is known to give one."

fn how_to_release(names: Nicknames, line: Jar, hurdle: Hurdle?) -> Text {
  name = names.in_text(line.name)
  match hurdle {
    none => "{name} can bear it. Release her line soon, so that it has time to multiply."
    some(:untested(threat)) => "{name} can bear it, but release needs a real test. {how_to_test(names, line, threat).alone()}"
    some(:unfed) => how_to_feed(names, line.name).alone()
    some(:no_flea_to_spare) =>
      "{name} can bear it, but has no flea to spare. Give her a few days to clone herself."
  }
}

fn how_to_win_both(game: Game, ancestor: Str, errand: Errand) -> Text {
  proved require errand.can_be_run(game)

  names = game.nicknames
  step = match errand.step {
    :cross(cross) if cross.mother.name == ancestor => how_to_cross(names, cross, "her")
    else => how_to_take(game, errand)
  }

  step.after("{names.in_text(ancestor)} can bear it, which is worth one star. For two,")
}

// For the coming summer, a match is left for the player to find by the clues. If the mud has none,
// she's told so before she's sent for a parent.
fn how_to_work(game: Game, errand: Errand) -> Text {
  proved require errand.can_be_run(game)

  threats = game.summers[errand.summer]
  match errand.step {
    :find_match(_) => how_to_find(game, threats)
    :find_parent(_, _) if ancestor_lead(game, threats) is none =>
      "{how_to_find(game, threats)} {how_to_take(game, errand).alone()}"
    else => how_to_take(game, errand).alone()
  }
}

fn how_to_look_ahead(game: Game, later: Errand) -> Text {
  proved require later.can_be_run(game)

  words = how_to_take(game, later).after("For {game.year_of(later.summer)},")
  with_room(game.nicknames, words, later)
}

fn with_room(names: Nicknames, take words: Text, errand: Errand) -> Text {
  line = errand.to_empty else return words
  "{words} To make room, first empty {names.in_text(line)}'s jar."
}

fn how_to_find(game: Game, threats: Levels) -> Text {
  proved require if ancestor_lead(game, threats) is some(lead) { lead.is_in_reach(game) }

  // The player is sent to her cores, or else to the mud, just when there's a good lead there.
  claim result.starts_with("Read the clues") == has_sleeper(game, threats, :cored)
  claim result.starts_with("No old egg")
    == not (has_sleeper(game, threats, :cored) or has_sleeper(game, threats, :buried))

  lead = ancestor_lead(game, threats) else return "No old egg is a match for that."
  if lead.is_cored {
    return "Read the clues in your cores, and hatch an egg from a layer that knew {describe(threats)}."
  }

  if game.cores_left == 0 {
    return "The eggs that you need are still buried, until {next_cores(game)}."
  }

  "The descendants have never met that, but their ancestors did. Click the mud to take a core."
}

fn how_to_take(game: Game, errand: Errand) -> Clause {
  proved require errand.step.can_be_taken(game)

  (names, threats) = (game.nicknames, game.summers[errand.summer])
  match errand.step {
    :run_test(jar, threat) => how_to_test(names, jar, threat, safe_score: threats.against(threat))
    :cross(cross) => how_to_cross(names, cross, names.in_text(cross.mother.name))
    :wait_for_eggs(mother) =>
      :remark("{names.in_text(mother)} will lay resting eggs once her jar is crowded or hungry.")
    :hatch_daughter(mother) => :command("hatch one of the eggs in {names.in_text(mother)}'s jar.")
    :find_match(lead) => :command("{how_to_get(game, lead, "an egg")}.")
    :find_parent(lead, threat) =>
      :command("{how_to_get(game, lead, "an egg")}, a layer that knew {threat.name}.")
    :find_descendant(lead) => :command("{how_to_get(game, lead, "a descendant")} to cross with.")
    :feed(line) => how_to_feed(names, line)
  }
}

fn how_to_get(game: Game, lead: Lead, egg: Str) -> Text {
  proved require lead.is_in_reach(game)

  if lead.is_cored { return "hatch {egg} from {lead.year}" }
  if game.cores_left > 0 { return "take a core, to find {egg} from {lead.year}" }
  "wait for {next_cores(game)}, to find {egg} from {lead.year}"
}

// Whatever speaks of them has to prove that they'll come.
fn next_cores(game: Game) -> Str {
  proved require not game.is_last_year()

  "next spring's cores"
}

// A line with too few fleas for the test needs time, and before that, food.
fn how_to_test(names: Nicknames, jar: Jar, threat: Threat, safe_score: Level? = none) -> Clause {
  name = names.in_text(jar.name)
  match (jar.has_enough_to_test(), safe_score) {
    (true, some(score)) => :command("test {name} for {threat.name}. A score of {score} is safe.")
    (true, none) => :command("test {name} for {threat.name}.")
    (false, _) if not jar.is_fed => how_to_feed(names, jar.name)
    (false, _) =>
      :command("give {name} a few days to clone herself, and then test her for {threat.name}.")
  }
}

fn how_to_feed(names: Nicknames, line: Str) -> Clause {
  :command("feed {names.in_text(line)}, or her line will die out.")
}

// `mother` is what to call her.
fn how_to_cross(names: Nicknames, cross: Cross, mother: Str) -> Clause {
  odds = "An egg's chance of bearing {describe(cross.threats)} is {cross.chance.text()}."
  :command("cross {mother} with {names.in_text(cross.father)}. {odds}")
}
