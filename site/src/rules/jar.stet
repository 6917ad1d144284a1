// A jar on the bench, which holds the clones of one hatched egg.
import json { Json }
import random { Rng }
import ./genes { Genes, Level, Levels, Threat, Year, is_child }
import ./refusal { Refusal }
import ./water { Flea, Water, has_bred, has_spared, most_food }

pub const jar_room = 20
pub const fleas_per_test = 3
pub const most_eggs = 3
const short_rations = 15

// One flea stays behind after a test or a release, to keep the line going.
pub const fewest_to_test = fleas_per_test + 1
const fewest_to_pour = 2

pub type Source = dug_up(year: Year) | bred(mother: Text, father: Text)

// Males from another jar.
pub data Visitors is Json { name: Text, genes: Genes }

pub type Jar {
  // She hatched with this, and no other line has it. To show her name, go through the nicknames.
  pub readonly name: Text,
  pub readonly source: Source,
  pub readonly genes: Genes,
  pub readonly water: Water,
  pub readonly tested: List<Threat> = [],
  pub readonly is_fed: Bool = true,
  pub readonly visitors: Visitors? = none,
  pub readonly eggs: List<Genes> = [],
}
  // So a test of a few fleas speaks for the whole jar.
  claim every flea in @water.fleas { flea.genes == @genes }
  // This isn't claimed of every Jar, since a saved game that broke it would then be thrown away.
  claim every pub method {
    if (old self).is_as_labeled() { @is_as_labeled() }
  }

pub Jar is Json

// It has at most three eggs, all by the father that the player is shown, and it's hungry only while
// she leaves it unfed.
spec fn Jar.is_as_labeled(self) -> Bool {
  @eggs.size <= 3
    and (every egg in @eggs { is_child(egg, @genes, @visitors?.genes else @genes) })
    and (@water.food >= 25) == @is_fed
}

pub fn Jar.new(name: Str, take source: Source, genes: Genes) -> Jar {
  claim result.is_just_hatched(genes) and result.source == source
  claim result.is_as_labeled()

  var water = Water(jar_room, most_food)
  water.add(genes, :hatched)
  Jar { name, source, genes, water }
}

// It holds one flea with those genes. She's fed, has had no test or visitor, and has laid nothing.
pub spec fn Jar.is_just_hatched(self, genes: Genes) -> Bool {
  @genes == genes
    and @water.fleas.size == 1
    and @is_fed
    and @tested.is_empty()
    and @visitors is none
    and @eggs.is_empty()
}

// It's the same line, with no more fleas than it had, and no egg that it didn't have.
pub spec fn gains_nothing(before: Jar, after: Jar) -> Bool {
  after.genes == before.genes
    and after.water.fleas.size <= before.water.fleas.size
    and (after.eggs == before.eggs or after.eggs.is_empty())
}

pub fn Jar.count(self) -> Size { @water.fleas.size }

// These two go by the count alone. So an untested line of two or three has a flea to spare, though
// she's too few for the test that has to come before her release.
pub fn Jar.has_enough_to_test(self) -> Bool { @count() >= fewest_to_test }
pub fn Jar.has_flea_to_spare(self) -> Bool { @count() >= fewest_to_pour }

// The line's tolerance, if it has been tested.
pub fn Jar.known(self, threat: Threat) -> Level? {
  claim (result is none) == not @tested.has(threat)

  // A score is true of every flea in the jar, and is that of her stronger copy of the gene.
  claim if result is some(score) {
    every flea in @water.fleas {
      score == max(flea.genes.from_mother.against(threat), flea.genes.from_father.against(threat))
    }
  }

  if @tested.has(threat) { @genes.tolerance().against(threat) } else { none }
}

pub fn Jar.test_refusal(self, threat: Threat) -> Refusal? {
  if @tested.has(threat) { return :already_tested }
  if not @has_enough_to_test() { return :too_few_to_test }
  none
}

pub fn Jar.run_test(edit self, threat: Threat) {
  if @test_refusal(threat) is some(reason) { fail reason }
  _ = @water.net(fleas_per_test)
  @tested.push(threat)
}

pub fn Jar.pour_refusal(self) -> Refusal? {
  if @tested.is_empty() { return :untested }
  if not @has_flea_to_spare() { return :too_few_to_pour }
  none
}

// Pours out all but the youngest flea.
pub fn Jar.pour(edit self) -> List<Flea> {
  claim succeeds == (not old @tested.is_empty() and old @count() >= 2)
  claim if fails { identical(self, old self) } else { @count() == 1 }

  if @pour_refusal() is some(reason) { fail reason }
  @water.net(@count() - 1)
}

pub fn Jar.set_fed(edit self, is_fed: Bool) {
  @is_fed = is_fed
  @water.set_food(if is_fed { most_food } else { short_rations })
}

// The eggs that are already there are rinsed out, so that all of a jar's eggs have one father.
pub fn Jar.set_visitors(edit self, take visitors: Visitors?) {
  if visitors == @visitors { return }
  @visitors = visitors
  @eggs = []
}

pub fn Jar.father_name(self) -> Str {
  if @visitors is some(visitors) { visitors.name } else { @name }
}

pub fn Jar.take_egg(edit self) -> Genes? {
  claim if result is some(genes) { has_lost_egg(old self, self, genes) }
  claim if result is none { old @eggs.is_empty() and identical(self, old self) }

  @eggs.pop()
}

// Its newest egg, which had those genes, is gone. Nothing else has changed.
pub spec fn has_lost_egg(before: Jar, after: Jar, genes: Genes) -> Bool {
  before.eggs == after.eggs + [genes] and identical(after, Jar { ..before, eggs: after.eggs })
}

// A jar is indoors, where no threat reaches it.
pub fn Jar.pass_day(edit self, edit rng: Rng) {
  claim has_lived_a_day(old self, self)

  // It keeps the eggs that were laid today, as far as it has room for them.
  claim Water.pass_day.calls.size == 1
  claim last Water.pass_day returned laid
    and @eggs == old @eggs + laid[..min(laid.size, max(most_eggs - old @eggs.size, 0))]

  laid = @water.pass_day(Levels {}, @visitors?.genes, edit rng)
  for at, genes in laid {
    invariant @eggs == old @eggs + laid[..min(at, max(most_eggs - old @eggs.size, 0))]

    if @eggs.size < most_eggs { @eggs.push(genes) }
  }
}

// Its females have gone by their own water, whatever the fountain or the other jars are like.
pub spec fn has_lived_a_day(before: Jar, after: Jar) -> Bool {
  opaque

  identical(after, Jar { ..before, water: after.water, eggs: after.eggs })
    and has_bred(before.water, after.water)
    and has_spared(before.water, after.water, Levels {})
    and after.water.food == before.water.food
    and before.eggs.size <= after.eggs.size
    and after.eggs[..before.eggs.size] == before.eggs
    and (every egg in after.eggs[before.eggs.size..] {
      before.water.could_lay(egg, before.visitors?.genes)
    })
    and if before.water.is_bad() {
      after.eggs.size >= min(before.eggs.size + before.water.count_due(), most_eggs)
    }
}
