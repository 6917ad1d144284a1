// The next step toward a line that can bear some summer. It improves on the bench's best line one
// cross at a time, and goes to the mud for a threat that no line can give her.
import ./chance { Chance }
import ./game { Game }
import ./genes { Levels, Threat }
import ./jar { Jar }
import ./leads { Lead, ancestor_lead, descendant_lead }
import ./prospects { Prospect, best_bearer, best_of }
import ./seasons { threats_in, years_in_era }

// `chance` is that of bearing `threats`, which may be only some of the summer's.
pub data Cross { mother: Jar, father: Text, threats: Levels, chance: Chance }

pub type Step =
  | run_test(Jar, Threat)
  // These three are the stages of a cross.
  | cross(Cross)
  | wait_for_eggs(mother: Text)
  | hatch_daughter(mother: Text)
  // These look in the mud: for an egg that may bear all of the threats, for one that may bear one
  // of them, and for an heir to cross an ancestor with.
  | find_match(Lead)
  | find_parent(Lead, Threat)
  | find_descendant(Lead)
  | feed(line: Text)

// This is none if there's nothing more to do, because it's all done or because nothing would help.
pub fn next_step(game: Game, bench: [Prospect], threats: Levels) -> Step? {
  claim if result is some(step) { step.can_be_taken(game) }
  claim if result is some(:find_match(lead)) { ancestor_lead(game, threats) == lead }

  if best_step(game, bench, threats) is some(step)
      and not (step.waits_for_cores(game) and game.is_last_year()) {
    return step
  }

  // With no better line to be had, the one that can bear it has only to be kept alive.
  line = try best_bearer(bench, threats)
  if line.jar.is_fed { none } else { Step.feed(line.jar.name) }
}

// What the bench can do comes before what the mud can, since it takes no core and no new line.
fn best_step(game: Game, bench: [Prospect], threats: Levels) -> Step? {
  living = bench.filter(line => line.is_alive())
  best: read Prospect? = living.min_by(line => rank(line.sure, line.is_heir, threats))
  (scores, is_heir) = (best?.sure else Levels {}, best?.is_heir == true)
  to_beat = rank(scores, is_heir, threats)

  // A line who may bear the whole summer is only a test away, so no more are bred until she's had
  // it.
  hopeful = most_hopeful(living, threats, to_beat)
  trial = if hopeful is some(line) { test_of(line, threats) } else { none }
  if hopeful is some(line) and line.hoped.can_bear(threats) { return trial }

  // A cross that can bear it is a generation away.
  cross = best_cross(game, bench, threats, to_beat)
  if cross is some(it) and it.threats == threats { return it.next_stage() }

  // If a line bears it already, all that's left to gain is the second star.
  if scores.can_bear(threats) {
    return if is_heir { none } else { Step.find_descendant(try descendant_lead(game)) }
  }

  // An old egg that's a match saves the generations that it takes to gather one threat at a time.
  // But any step that can be taken today comes before one that waits for cores.
  whole = ancestor_lead(game, threats).map(lead => Step.find_match(lead))
  if whole is some(step) and not step.waits_for_cores(game) { return step }

  // The steps that bring only part of it go in the same order: a test, a cross, and then an egg.
  part = trial else cross.map(it => it.next_stage()) else find_parent(game, living, scores, threats)
  if part is some(step) and not step.waits_for_cores(game) { return step }
  whole else part
}

// Of the lines that a test could show to be the best so far, the one with the most promise, and
// then the one with the most fleas to test.
fn most_hopeful(living: [Prospect], threats: Levels, to_beat: Rank) -> Prospect? {
  living
    .filter(line => rank(line.hoped, line.is_heir, threats) < to_beat)
    .min_by(line => (rank(line.hoped, line.is_heir, threats), -line.jar.count()))
}

pub fn Step.lead(self) -> Lead? {
  match self {
    :find_match(lead) | :find_parent(lead, _) | :find_descendant(lead) => lead
    :run_test(_, _) | :cross(_) | :wait_for_eggs(_) | :hatch_daughter(_) | :feed(_) => none
  }
}

// It sets out on a cross or a search, where the others see to a line that's already in hand.
pub fn Step.is_new_venture(self) -> Bool { self is :cross(_) or @lead() is not none }

pub fn Step.needs_jar(self) -> Bool { self is :hatch_daughter(_) or @lead()?.is_cored == true }

pub fn Step.waits_for_cores(self, game: Game) -> Bool {
  @lead()?.is_cored == false and game.cores_left == 0
}

// It doesn't wait for cores that this era won't bring.
pub spec fn Step.can_be_taken(self, game: Game) -> Bool {
  if @lead() is some(lead) { lead.is_in_reach(game) } else { true }
}

// Those of the threats that such scores can bear all at once.
fn borne(scores: Levels, threats: Levels) -> Levels {
  var kept = Levels {}
  for threat in threats_in(threats) {
    more = best_of(kept, threats.only(threat))
    if scores.can_bear(more) { kept = more }
  }

  kept
}

// How far those scores are from bearing the summer: two for each threat that they can't bear, and
// one if they use up the point that can be spared. That costs nothing once they can bear it all.
fn lack(scores: Levels, threats: Levels) -> Int {
  if scores.can_bear(threats) { return 0 }
  gaps = threats_in(threats).map(threat => threats.against(threat) - scores.against(threat))
  2 * gaps.count(gap => gap > 0) - min(gaps.count(gap => gap == 1), 1)
}

// The lower the better. Of two lines that are equally good for something, an heir is worth more.
type Rank = (Int, Bool)

fn rank(scores: Levels, is_heir: Bool, threats: Levels) -> Rank {
  (lack(scores, threats), not is_heir and borne(scores, threats) != Levels {})
}

fn test_of(line: Prospect, threats: Levels) -> Step? {
  Step.run_test(line.jar, try line.open_test(threats))
}

// A parent for the threat that the best line is furthest from bearing.
fn find_parent(game: Game, living: [Prospect], scores: Levels, threats: Levels) -> Step? {
  wanted = threats_in(threats)
    .filter(threat => scores.against(threat) < threats.against(threat))
    .sorted_by(threat => scores.against(threat))
  for threat in wanted {
    alone = threats.only(threat)
    for line in living {
      if line.hoped.against(threat) >= alone.against(threat)
          and test_of(line, alone) is some(step) {
        return step
      }
    }
  }

  wanted
    .filter_map(threat => {
      ancestor_lead(game, threats.only(threat)).map(lead => Step.find_parent(lead, threat))
    })
    .min_by(step => step.waits_for_cores(game))
}

// Of the crosses that are sure to have a chance of a better line, the one with the best daughters,
// and then with the most of them. One that's under way is kept to if it's as good.
fn best_cross(game: Game, bench: [Prospect], threats: Levels, to_beat: Rank) -> Cross? {
  book = game.bench_book()
  var ranked = List<(Cross, (Rank, Int, Int, Int, Int))>()
  for mother in bench {
    for father in fathers_for(game, mother.jar) {
      scores = best_of(mother.sure, book.copies(father).least_scores())
      merit =
        rank(scores, mother.is_heir or is_father_an_heir(game, bench, mother.jar, father), threats)
      if merit >= to_beat { continue }
      aim = borne(scores, threats)
      chance = book.chance(mother.jar.name, father, aim)
      cross = Cross { mother: mother.jar, father, threats: aim, chance }
      progress = if cross.has_eggs() { 2 } else if cross.is_made() { 1 } else { 0 }
      later = lack(scores, game.summers[years_in_era - 1])
      ranked.push((cross, (merit, -chance.lowest, -progress, later, lack(mother.sure, threats))))
    }
  }

  ranked.min_by(((_, order)) => order)?.0
}

// A line that has died out can only give the eggs that she has left.
fn fathers_for(game: Game, jar: Jar) -> List<Text> {
  if jar.count() > 0 { return game.suitors(jar) }
  if jar.eggs.is_empty() { [] } else { [jar.father_name()] }
}

fn is_father_an_heir(game: Game, bench: [Prospect], jar: Jar, father: Str) -> Bool {
  if jar.visitors is some(males) and males.name == father {
    return males.genes.is_heir(game.home_year())
  }

  bench.any(line => line.jar.name == father and line.is_heir)
}

fn Cross.next_stage(self) -> Step {
  if @has_eggs() { return :hatch_daughter(@mother.name) }
  if @is_made() { :wait_for_eggs(@mother.name) } else { :cross(self) }
}

fn Cross.is_made(self) -> Bool { @mother.father_name() == @father }
fn Cross.has_eggs(self) -> Bool { @is_made() and not @mother.eggs.is_empty() }

// The jar that would be missed least, apart from those that the rest of the advice relies on.
pub fn jar_to_empty(bench: [Prospect], to_come: [Levels], aim: Levels, kept: [Text]) -> Prospect? {
  // Any summer that she's known to bear has another living line that's known to bear it.
  claim if result is some(line) {
    every threats in to_come {
      if line.is_known_to_bear(threats) {
        any other in bench {
          other.jar.name != line.jar.name and other.is_known_to_bear(threats)
        }
      }
    }
  }

  bench
    .filter(line => not kept.has(line.jar.name) and not is_only_hope(line, bench, to_come))
    .min_by(line => loss_without(line, bench, to_come, aim))
}

fn is_only_hope(line: Prospect, rivals: [Prospect], to_come: [Levels]) -> Bool {
  to_come.any(threats => {
    line.is_known_to_bear(threats)
      and not rivals.any(
        other => other.jar.name != line.jar.name and other.is_known_to_bear(threats)
      )
  })
}

// What matters most comes first: a second star, a gene that no other line has, the best line for
// the summer in hand, and then her own promise.
fn loss_without(line: Prospect, bench: [Prospect], to_come: [Levels], aim: Levels) -> List<Int> {
  if not line.is_alive() { return [] }
  rest = bench.filter(other => other.is_alive() and other.jar.name != line.jar.name)
  var hardest = aim, pool = Levels {}
  for threats in to_come { hardest = best_of(hardest, threats) }
  for other in rest { pool = best_of(pool, other.sure) }
  is_only_heir = line.is_heir and is_only_hope(line, rest.filter(other => other.is_heir), to_come)
  [
    Int(is_only_heir),
    threats_in(hardest).sum(threat => lack(pool, hardest.only(threat))),
    rest.map(other => lack(other.sure, aim)).min() else lack(pool, aim),
    -lack(line.hoped, hardest),
    Int(line.is_heir),
  ]
}
