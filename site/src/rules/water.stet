// A body of water and the fleas in it. The fountain and the jars all live by these rules.
import json { Json }
import random { Rng }
import ./genes { Genes, Levels, carries, cross, is_child }

pub const most_food = 100
pub type Food = Int where 0 <= it <= most_food
pub type Room = Int where 1 <= it <= 1000

// A female turns to resting eggs once her water is this full, or has less food than this.
pub const crowded_percent = 80
pub const hungry_below = 25

pub const adult_age = 2
pub const ripe = 100
const old_age = 14

// With this much food, a brood has two clones instead of one.
const plenty = 75

// The daily chance of dying, for each level by which a threat passes her tolerance.
const risk_per_level = 0.11
const risk_in_old_age = 0.07

// How a flea came to be in her water.
pub type Arrival = hatched | poured | born(mother: Int)

// Her id is unique within her water. She lays a brood whenever `ripeness` reaches `ripe`.
pub data Flea { id: Int, genes: Genes, arrival: Arrival, age: Int = 0, ripeness: Int = 0 }
pub Flea is Json

pub type Brood = clones | resting_eggs

pub type Water {
  pub readonly room: Room,
  pub readonly food: Food,
  pub readonly fleas: List<Flea>,
  next_id: Int,
}

pub Water is Json

pub fn Water.new(room: Room, food: Food) -> Water { Water { room, food, fleas: [], next_id: 0 } }

pub fn Water.crowding_percent(self) -> Int { @fleas.size * 100 / @room }
pub fn Water.is_crowded(self) -> Bool { @crowding_percent() >= crowded_percent }
pub fn Water.is_hungry(self) -> Bool { @food < hungry_below }

// It's at least four fifths full, or has under a quarter of its food.
pub spec fn Water.is_bad(self) -> Bool { @fleas.size * 5 >= @room * 4 or @food < 25 }

// What the females in this water are laying.
pub fn Water.brood(self) -> Brood {
  claim (result == :resting_eggs) == @is_bad()

  if @is_crowded() or @is_hungry() { :resting_eggs } else { :clones }
}

pub fn Water.set_food(edit self, food: Food) { @food = food }

pub fn Water.add(edit self, genes: Genes, arrival: Arrival, age: Int = 0) {
  @fleas.push(Flea { id: @next_id, genes, arrival, age })
  @next_id += 1
}

// The fleas that were there still are, as they were, and the others come after them.
pub spec fn only_gains(before: Water, after: Water) -> Bool {
  before.fleas.size <= after.fleas.size and after.fleas[..before.fleas.size] == before.fleas
}

// Takes out the oldest fleas, and returns them.
pub fn Water.net(edit self, count: Size) -> List<Flea> {
  require count <= @fleas.size

  caught: List<Flea> = @fleas[..count]
  @fleas.remove_range(0, count)
  caught
}

// Returns the resting eggs that were laid. Their fathers are `visitors`, if there are any, and
// otherwise the sons of this water's own females, which aren't counted among its fleas.
pub fn Water.pass_day(edit self, threats: Levels, visitors: Genes?, edit rng: Rng) -> List<Genes> {
  claim has_bred(old self, self)
  claim @food == old @food
  claim has_spared(old self, self, threats)
  claim every egg in result { (old self).could_lay(egg, visitors) }

  // In bad water, each female whose brood is due lays an egg, and eggs never outnumber females.
  claim if old @is_bad() { old @count_due() <= result.size <= old @fleas.size }
  claim every flea in old @fleas {
    if old @is_bad() and is_due(flea, :resting_eggs) {
      any egg in result { carries(flea.genes, egg.from_mother) }
    }
  }

  brood = @brood()
  mothers = @ripen(brood, edit rng)
  var eggs = List<Genes>()
  match brood {
    :clones => @add_clones(mothers)
    :resting_eggs => for at, mother in mothers {
      invariant eggs.size == at
      invariant every i in 0..at { carries(mothers[i].genes, eggs[i].from_mother) }

      father = visitors else (rng.choice(@fleas) else mother).genes
      eggs.push(cross(mother.genes, father, edit rng))
    }
  }

  @lose_the_dead(threats, edit rng)
  eggs
}

// What a day does to a water's fleas. If it began bad, nobody is born. If it began good, there's
// a birth for each female whose brood is due, for as long as there's room.
pub spec fn has_bred(before: Water, after: Water) -> Bool {
  births = after.next_id - before.next_id
  space = before.room - before.fleas.size
  (if before.is_bad() { births == 0 } else { min(before.count_due(), space) <= births <= space })
    and after.fleas.size <= before.fleas.size + births
    and after.room == before.room
    and are_copies(after.fleas, before.fleas)
}

// Each flea who is under 14 days old, and is a match for every threat, has lived through the day.
pub spec fn has_spared(before: Water, after: Water, threats: Levels) -> Bool {
  every flea in before.fleas {
    if flea.age < 14 and flea.genes.shortfall(threats) == 0 {
      any later in after.fleas { later.id == flea.id and later.genes == flea.genes }
    }
  }
}

// The water is bad, and the egg is the child of a female in it. Its father is a visitor if there
// are any, and otherwise comes from the same water.
pub spec fn Water.could_lay(self, egg: Genes, visitors: Genes?) -> Bool {
  @is_bad() and any mother in @fleas {
    match visitors {
      some(father) => is_child(egg, mother.genes, father)
      none => any father in @fleas { is_child(egg, mother.genes, father.genes) }
    }
  }
}

// How many females will lay today whatever their luck. A few more may, by chance.
pub spec fn Water.count_due(self) -> Int {
  @fleas.count(flea => is_due(flea, if @is_bad() { :resting_eggs } else { :clones }))
}

spec fn is_due(flea: Flea, brood: Brood) -> Bool {
  flea.age + 1 >= adult_age and flea.ripeness + pace(flea.genes, brood) >= ripe
}

// Each is one of the originals, with the genes that she had, or has exactly those of the one who
// bore her.
spec fn are_copies(fleas: [Flea], originals: [Flea]) -> Bool {
  every flea in fleas {
    any original in originals {
      flea.genes == original.genes
        and (flea.id == original.id or flea.arrival == :born(original.id))
    }
  }
}

// Ages every flea by a day, and returns those who are ready to lay.
fn Water.ripen(edit self, brood: Brood, edit rng: Rng) -> List<Flea> {
  claim @fleas.size == old @fleas.size
  claim every i, flea in old @fleas {
    @fleas[i] == Flea { ..flea, age: @fleas[i].age, ripeness: @fleas[i].ripeness }
      and @fleas[i].age == flea.age + 1
  }

  claim (old @fleas).count(flea => is_due(flea, brood)) <= result.size <= @fleas.size
  claim every mother in result { @fleas.has(mother) }
  claim every i, flea in old @fleas {
    if is_due(flea, brood) { result.has(@fleas[i]) }
  }

  var mothers = List<Flea>()
  for edit flea in @fleas {
    flea.age += 1
    if flea.age < adult_age { continue }
    flea.ripeness += pace(flea.genes, brood) + rng.below(10)
    if flea.ripeness >= ripe {
      flea.ripeness -= ripe
      mothers.push(flea)
    }
  }

  mothers
}

// Every tolerance has a price, so in easy years the plainest fleas outbreed the rest.
fn pace(genes: Genes, brood: Brood) -> Int {
  claim result >= 14  // So even the hardiest female lays every eight days.
  claim never panics
  claim terminates

  cloning = 42 - genes.tolerance().total() / 2
  if brood == :clones { cloning } else { cloning / 2 }
}

fn Water.add_clones(edit self, mothers: [Flea]) {
  spec space = max(old @room - old @fleas.size, 0)
  claim min(mothers.size, space) <= @next_id - old @next_id <= space
  claim @fleas.size - old @fleas.size == @next_id - old @next_id
  claim only_gains(old self, self)
  claim every flea in @fleas[old @fleas.size..] {
    any mother in mothers {
      flea.genes == mother.genes and flea.arrival == :born(mother.id)
    }
  }

  clones_in_brood = if @food >= plenty { 2 } else { 1 }
  for mother in mothers {
    for _ in 0..clones_in_brood {
      if @fleas.size < @room { @add(mother.genes, :born(mother.id)) }
    }
  }
}

fn Water.lose_the_dead(edit self, threats: Levels, edit rng: Rng) {
  claim @fleas.size <= old @fleas.size and every flea in @fleas { (old @fleas).has(flea) }
  claim every flea in old @fleas {
    if flea.age <= old_age and flea.genes.shortfall(threats) == 0 { @fleas.has(flea) }
  }

  var survivors = List<Flea>()
  for flea in @fleas {
    if not rng.chance(daily_risk(flea, threats)) { survivors.push(flea) }
  }

  @fleas = survivors
}

fn daily_risk(flea: Flea, threats: Levels) -> F64 {
  claim if flea.age <= old_age and flea.genes.shortfall(threats) == 0 { result == 0.0 }

  from_age = if flea.age > old_age { risk_in_old_age } else { 0.0 }
  min(from_age + risk_per_level * F64(flea.genes.shortfall(threats)), 0.9)
}
