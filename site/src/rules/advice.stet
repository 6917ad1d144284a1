// A suggestion for what to do next. It goes only by what the player can see, so it never gives away
// an untested line's genes.
import ./game { Game }
import ./genes { Levels, Threat }
import ./jar { Jar, fleas_per_test }
import ./mud { Layer, Mud, Stage }
import ./seasons { describe, threats_in, years_in_era }

// This many suited fleas are enough to refill the fountain.
const good_start = 12

pub fn advice(game: Game) -> Text {
  if game.phase() == :dry {
    return "Each gold speck in the mud is a living egg. The deeper it lies, the longer it has slept."
  }

  summer = next_hard_summer(game)
    else return "The last summer is over. Your era's eggs now sleep in the mud with all the rest."
  threats = game.summers[summer]
  plan = plan_for(game, summer)
  "{game.year_of(summer)} brings {describe(threats)}. {plan}"
}

// Once this year's fountain is safe, the advice looks to the next.
fn next_hard_summer(game: Game) -> Int? {
  summer = try game.next_summer()
  is_calm = threats_in(game.summers[summer]).is_empty()
  is_safe = summer + 1 == game.year_number and game.count_ready(summer) >= good_start
  if (is_calm or is_safe) and summer + 1 < years_in_era { summer + 1 } else { summer }
}

fn plan_for(game: Game, summer: Int) -> Text {
  threats = game.summers[summer]
  is_this_year = summer + 1 == game.year_number
  if is_this_year and game.count_ready(summer) >= good_start { return "The fountain looks ready." }

  // An heir is worth more than an ancestor, unless the summer is too near to wait for her test.
  hopefuls = game.lines().filter(jar => is_hopeful(game, jar, threats))
  heirs = hopefuls.filter(jar => jar.genes.kin(game.home_year()) != :ancestor)
  proven = hopefuls.filter(jar => missing_test(jar, threats) is none)
  best = heirs.first_where(jar => missing_test(jar, threats) is none)
    else (if is_this_year { proven.first() } else { none })
    else heirs.first()
    else proven.first()
    else hopefuls.first()
    else return how_to_find(game, threats)

  if missing_test(best, threats) is some(threat) {
    return how_to_test(best, threat, threats.against(threat))
  }

  if is_this_year {
    if not best.is_fed and best.pour_refusal() is not none { return how_to_revive(best) }
    return "{best.name} can bear it. Release her line soon, so that it has time to multiply."
  }

  if not heirs.is_empty() {
    if not best.is_fed { return how_to_revive(best) }
    return "{best.name} can bear it. Release her line that spring, since only eggs outlast a winter."
  }

  how_to_cross(game, best)
}

// A line is hopeful if it was bred, or comes from a layer that knew these threats and isn't weak,
// and no test has ruled it out.
fn is_hopeful(game: Game, jar: Jar, threats: Levels) -> Bool {
  // Until she has had each test, a line that was dug up needs a layer to speak for her.
  claim if result and missing_test(jar, threats) is not none and jar.source is :dug_up(year) {
    every i, layer in game.fountain.mud.layers {
      if layer.year == year { is_good_lead(game.fountain.mud, i, threats) }
    }
  }

  faced = threats_in(threats)
  known_shortfall = faced.sum(threat => {
    max(threats.against(threat) - (jar.known(threat) else threats.against(threat)), 0)
  })

  if jar.count() == 0 or known_shortfall > 1 { return false }
  :dug_up(year) = jar.source else return true
  if missing_test(jar, threats) is none { return true }
  mud = game.fountain.mud
  mud.layers.find_where(layer => layer.year == year) is some(at) and good_leads(mud, threats)[at]
}

// That layer met all of those threats, and isn't weak.
spec fn is_good_lead(mud: Mud, layer: Int, threats: Levels) -> Bool {
  not mud.is_weak(layer) and every threat: Threat {
    mud.layers[layer].threats.against(threat) >= threats.against(threat)
  }
}

// An ancestor's egg from such a layer is at that stage.
spec fn has_sleeper(game: Game, threats: Levels, stage: Stage) -> Bool {
  any egg in game.fountain.mud.eggs {
    egg.stage == stage
      and egg.layer < game.fountain.home_layer()
      and is_good_lead(game.fountain.mud, egg.layer, threats)
  }
}

// Whether each layer is worth trying against those threats.
fn good_leads(mud: Mud, threats: Levels) -> List<Bool> {
  is_weak = mud.weak_layers()
  List.filled_by(mud.layers.size, i => not is_weak[i] and has_known(mud.layers[i], threats))
}

fn has_known(layer: Layer, threats: Levels) -> Bool {
  Threat.all.all(threat => layer.threats.against(threat) >= threats.against(threat))
}

fn missing_test(jar: Jar, threats: Levels) -> Threat? {
  claim (result is none)
    == every threat: Threat { threats.against(threat) == 0 or jar.tested.has(threat) }

  threats_in(threats).first_where(threat => jar.known(threat) is none)
}

fn how_to_find(game: Game, threats: Levels) -> Text {
  // The player is sent to her cores, or else to the mud, just when there's a good lead there.
  claim result.starts_with("Read the clues") == has_sleeper(game, threats, :cored)
  claim result.starts_with("No old egg")
    == not (has_sleeper(game, threats, :cored) or has_sleeper(game, threats, :buried))

  mud = game.fountain.mud
  home = game.fountain.home_layer()
  is_lead = good_leads(mud, threats)
  sleepers = mud.eggs.filter(egg => egg.layer < home and is_lead[egg.layer])
  if sleepers.any(egg => egg.stage == :cored) {
    return "Read the clues in your cores, and hatch an egg from a layer that knew {describe(threats)}."
  }

  if not sleepers.any(egg => egg.stage == :buried) {
    return "No old egg is a match for that. Cross your best lines, and test their daughters."
  }

  if game.cores_left == 0 {
    return "The eggs that you need are still buried, until next spring's cores."
  }

  "The descendants have never met that, but their ancestors did. Click the mud to take a core."
}

fn how_to_test(jar: Jar, threat: Threat, level: Int) -> Text {
  if jar.count() > fleas_per_test {
    return "Test {jar.name} for {threat.name}. A score of {level} is safe."
  }

  if not jar.is_fed { return how_to_revive(jar) }
  "Give {jar.name} a few days to clone herself, and then test her for {threat.name}."
}

fn how_to_revive(jar: Jar) -> Text { "Feed {jar.name}, or her line will die out." }

fn how_to_cross(game: Game, ancestor: Jar) -> Text {
  lines = game.lines()
  for jar in lines {
    visitors = jar.visitors else continue
    if jar.name != ancestor.name and visitors.name != ancestor.name { continue }
    if jar.eggs.is_empty() {
      if jar.count() == 0 { continue }
      return "{jar.name} will lay resting eggs once her jar is crowded or hungry."
    }

    return "Hatch one of the eggs in {jar.name}'s jar, to see what the cross has given."
  }

  partners = lines.filter(jar => jar.count() > 0 and jar.genes.kin(game.home_year()) != :ancestor)
  step = if partners.first() is some(heir) {
    "cross her with {heir.name}"
  } else {
    "hatch a descendant from {game.home_year()} to cross her with"
  }

  "{ancestor.name} can bear it, which is worth one star. For two, {step}."
}
