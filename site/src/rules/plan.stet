// Which advice wins. This file only chooses, and advice.stet puts its choice into words.
import ./breeding { Step, jar_to_empty, next_step }
import ./game { Game }
import ./genes { Levels, Threat }
import ./jar { Jar }
import ./leads { ancestor_lead }
import ./outlook { can_look_past, has_heir_for, is_lost, is_provided_for, line_to_release }
import ./prospects { Prospect, best_bearer }
import ./seasons { threats_in, years_in_era }

// What to do about one summer. Lines go by the names that they hatched with.
pub type Plan =
  | lost
  | provided_for
  // A stopgap is an ancestor who is asked for because no heir is ready.
  | release(line: Jar, hurdle: Hurdle?, is_stopgap: Bool)
  // That ancestor can bear it, and the errand is toward an heir who can.
  | second_star(ancestor: Text, errand: Errand)
  | work(Errand)
  // That line can bear it, and waits for its spring. Meanwhile a later summer may have an errand.
  | hold(line: Text, later: Errand?)
  | no_step(later: Errand?)
  // There's no step, and the era has no later summer or more cores.
  | out_of_time

// What has to be seen to before a line can be released.
pub type Hurdle = untested(Threat) | unfed | no_flea_to_spare

// A step toward that summer, and the line whose jar has to be emptied for it.
pub data Errand { summer: Int, step: Step, to_empty: Text? }

// The coming summer, or the one after it once there's no more to ask for. It's none after the last.
pub fn summer_to_plan_for(game: Game, bench: [Prospect]) -> Int? {
  summer = try game.next_summer()
  if summer + 1 < years_in_era and can_look_past(game, bench, summer) { summer + 1 } else { summer }
}

pub fn plan_for(game: Game, bench: [Prospect], summer: Int) -> Plan {
  claim result.can_be_followed(game)

  // In a summer's own year the fountain comes first, since only the fleas in it can earn its stars.
  // Otherwise there's time to breed.
  plan_for_fountain(game, bench, summer) else plan_for_bench(game, bench, summer)
}

// A summer that's lost or provided for needs no release, so those come first.
fn plan_for_fountain(game: Game, bench: [Prospect], summer: Int) -> Plan? {
  if is_lost(game, summer) { return :lost }
  if is_provided_for(game, bench, summer) { return :provided_for }
  if game.this_summer() != summer { return none }
  line = try line_to_release(game, bench, summer)
  threats = game.summers[summer]
  is_stopgap = not line.is_heir and has_heir_for(bench, threats)
  Plan.release(line.jar, hurdle_for(game, line.jar, threats), is_stopgap)
}

// An errand for this summer comes before any for a later one. If it's a new venture, and a line can
// bear the summer already, the player is told that it's only for the second star.
fn plan_for_bench(game: Game, bench: [Prospect], summer: Int) -> Plan {
  bearer = best_bearer(bench, game.summers[summer])?.jar.name
  match (errand_for(game, bench, summer, bearer), bearer) {
    (some(errand), some(line)) if errand.step.is_new_venture() => :second_star(line, errand)
    (some(errand), _) => :work(errand)
    (none, some(line)) => :hold(line, later_errand(game, bench, summer, bearer))
    (none, none) if game.is_last_year() => :out_of_time
    (none, none) => :no_step(later_errand(game, bench, summer, none))
  }
}

fn hurdle_for(game: Game, jar: Jar, threats: Levels) -> Hurdle? {
  if jar.tested.is_empty() { return :untested(most_telling_test(game, jar, threats)) }
  if jar.has_flea_to_spare() { return none }
  if not jar.is_fed { return :unfed }

  // Only a summer that has begun tells the player to wait. Spring just asks for her release soon.
  if game.season() == :summer { :no_flea_to_spare } else { none }
}

// Any test will do for a release, so it may as well be for a score that the book doesn't know.
fn most_telling_test(game: Game, jar: Jar, threats: Levels) -> Threat {
  copies = game.bench_book().copies(jar.name)
  (threats_in(threats) + Threat.all).min_by(it => copies.against(it).score() is not none)
    else panic("there are three threats")
}

// `bearer` is the line that the player is being told can bear the coming summer.
fn errand_for(game: Game, bench: [Prospect], summer: Int, bearer: Str?) -> Errand? {
  claim if result is some(errand) { errand.summer == summer and errand.can_be_run(game) }

  threats = game.summers[summer]
  step = try next_step(game, bench, threats)
  is_crowded_out = step.needs_jar() and game.jars.all(jar => jar is not none)
  to_empty = if is_crowded_out { line_to_empty(game, bench, step, threats, bearer) } else { none }
  Errand { summer, step, to_empty }
}

// It's never one that the same advice relies on.
fn line_to_empty(game: Game, bench: [Prospect], step: Step, aim: Levels, bearer: Str?) -> Text? {
  var kept = List<Text>()
  if bearer is some(name) { kept.push(name) }
  if step is :hatch_daughter(mother) { kept.push(mother) }
  to_come = game.summers[(game.next_summer() else years_in_era)..]
  jar_to_empty(bench, to_come, aim, kept)?.jar.name
}

// The errand of the first later summer that has one. If that has to wait for cores, another
// summer's can go ahead.
fn later_errand(game: Game, bench: [Prospect], after: Int, bearer: Str?) -> Errand? {
  claim if result is some(errand) { errand.can_be_run(game) }

  var waiting: Errand? = none
  for summer in after + 1..years_in_era {
    invariant if waiting is some(errand) { errand.can_be_run(game) }

    errand = errand_for(game, bench, summer, bearer) else continue
    if not errand.step.waits_for_cores(game) { return errand }
    if waiting is none { waiting = errand }
  }

  waiting
}

// It doesn't wait for cores that this era won't bring, and a match is one for its own summer.
pub spec fn Errand.can_be_run(self, game: Game) -> Bool {
  0 <= @summer < years_in_era
    and @step.can_be_taken(game)
    and if @step is :find_match(lead) { ancestor_lead(game, game.summers[@summer]) == lead }
}

pub spec fn Plan.can_be_followed(self, game: Game) -> Bool {
  match self {
    :second_star(_, errand) | :work(errand) | :hold(_, some(errand)) | :no_step(some(errand)) =>
      errand.can_be_run(game)
    else => true
  }
}
