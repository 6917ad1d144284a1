// The fountain's basin: its water, the mud beneath, and what passes between the two.
import json { Json }
import random { Rng }
import ./genes { Genes, Levels }
import ./history
import ./mud { Column, Egg, Layer, Mud, columns, follows }
import ./water { Flea, Water, has_bred, has_spared, most_food, only_gains }

pub const fountain_room = 150
const food_in_spring = 30
const fleas_per_food = 10

// Most resting eggs float away over the rim.
const chance_to_sink = 0.07

// The chance that an egg wakes in spring, by how many layers lie over it.
const chances_to_wake = [0.0, 0.25, 0.08]

pub type Fountain { pub readonly water: Water, pub readonly mud: Mud }
  claim every pub method { follows(old @mud, @mud) }

pub Fountain is Json

pub fn Fountain.new(edit rng: Rng) -> Fountain {
  Fountain { water: Water(fountain_room, food_in_spring), mud: history.ancient_mud(edit rng) }
}

// The layer that the descendants come from, which is the newest that isn't the player's.
pub fn Fountain.home_layer(self) -> Size {
  claim every above in result + 1..@mud.layers.size { @mud.layers[above].past == :yours }
  claim result == 0 or @mud.layers[result].past != :yours

  @mud.layers.find_last_where(layer => layer.past != :yours) else 0
}

// Starts the year's layer, and wakes some of the eggs that lie just under it.
pub fn Fountain.begin_spring(edit self, years_later: Int, summer: Levels, edit rng: Rng) {
  require years_later > 0

  claim has_woken(old self, self)
  claim @mud.layers
    == old @mud.layers
      + [Layer { year: old @mud.top().year + years_later, past: :yours, threats: summer }]

  @mud.settle(years_later, :yours, summer)
  @water.set_food(food_in_spring)
  home = @home_layer()
  for id in 0..@mud.eggs.size {
    invariant only_gains(old @water, @water)
    invariant is_one_for_one(old self, self)
    invariant wakes_only_the_newest(old @mud, @mud)

    egg = @mud.eggs[id]
    chance = chances_to_wake.get(@mud.layers.size - 1 - egg.layer) else 0.0
    if egg.stage != :buried or egg.layer < home or not rng.chance(chance) { continue }
    if @mud.hatch(id) is some(genes) { @water.add(genes, :hatched) }
  }
}

// What a spring does to the fleas and the eggs.
pub spec fn has_woken(before: Fountain, after: Fountain) -> Bool {
  only_gains(before.water, after.water)
    and is_one_for_one(before, after)
    and wakes_only_the_newest(before.mud, after.mud)
}

// The water gains one flea for each egg that's spent, with that egg's genes, and no other flea.
spec fn is_one_for_one(before: Fountain, after: Fountain) -> Bool {
  every genes: Genes {
    fleas_with(after.water, genes) - fleas_with(before.water, genes)
      == shells_with(after.mud, genes) - shells_with(before.mud, genes)
  }
}

spec fn fleas_with(water: Water, genes: Genes) -> Int {
  water.fleas.count(flea => flea.genes == genes)
}

spec fn shells_with(mud: Mud, genes: Genes) -> Int {
  mud.eggs.count(egg => egg.stage == :hatched and egg.genes == genes)
}

// Each egg that has changed has hatched. It lay buried one or two layers down, with only the
// player's own layers over it, so it was no ancestor.
spec fn wakes_only_the_newest(before: Mud, after: Mud) -> Bool {
  after.eggs.size == before.eggs.size and every id, egg in before.eggs {
    if after.eggs[id] != egg {
      egg.stage == :buried
        and after.eggs[id].stage == :hatched
        and after.layers.size - 3 <= egg.layer
        and every above in egg.layer + 1..after.layers.size { after.layers[above].past == :yours }
    }
  }
}

// The females lay by the water as it was when the day began, which is what the player last saw.
pub fn Fountain.pass_day(edit self, growth: Int, threats: Levels, edit rng: Rng) {
  claim has_bred(old @water, @water) and has_spared(old @water, @water, threats)
  claim has_sunk_from(old @water, old @mud, @mud)

  // What's buried is what was laid today, and no egg is buried twice.
  claim Water.pass_day.calls.size == 1
  claim last Water.pass_day returned laid and are_among(@mud.eggs[old @mud.eggs.size..], laid)

  laid = @water.pass_day(threats, none, edit rng)
  for at, genes in laid {
    invariant are_among(@mud.eggs[old @mud.eggs.size..], laid[..at])

    if rng.chance(chance_to_sink) { @mud.bury(genes, rng.below(columns)) }
  }

  grazing = @water.fleas.size.ceil_div(fleas_per_food)
  @water.set_food((@water.food + growth - grazing).clamp(0, most_food))
}

spec fn are_among(eggs: [Egg], laid: [Genes]) -> Bool {
  every genes: Genes {
    eggs.count(egg => egg.genes == genes) <= laid.count(it => it == genes)
  }
}

// The mud is as it was, but for new eggs in its top layer, which that water's females could lay.
pub spec fn has_sunk_from(water: Water, before: Mud, after: Mud) -> Bool {
  after.layers == before.layers
    and before.eggs.size <= after.eggs.size
    and after.eggs[..before.eggs.size] == before.eggs
    and every egg in after.eggs[before.eggs.size..] {
      egg.stage == :buried
        and egg.layer == after.layers.size - 1
        and water.could_lay(egg.genes, none)
    }
}

// Only resting eggs live through the winter.
pub fn Fountain.freeze(edit self) { _ = @water.net(@water.fleas.size) }

pub fn Fountain.pour_in(edit self, fleas: [Flea]) {
  claim only_gains(old @water, @water) and @water.food == old @water.food
  claim @water.fleas.size == old @water.fleas.size + fleas.size
  claim every i, flea in fleas {
    poured = @water.fleas[old @water.fleas.size + i]
    poured.genes == flea.genes and poured.age == flea.age
  }

  claim identical(@mud, old @mud)

  for flea in fleas { @water.add(flea.genes, :poured, age: flea.age) }
}

pub fn Fountain.core(edit self, column: Column) { @mud.core(column) }

// Gives none unless the egg has been brought up in a core, and hasn't hatched.
pub fn Fountain.hatch_cored(edit self, id: Size) -> Genes? {
  claim (result is not none) == (old @mud.eggs.get(id)?.stage == :cored)
  claim if result is some(genes) {
    genes == old @mud.eggs[id].genes and @mud.eggs[id].stage == :hatched
  }

  if @mud.eggs.get(id)?.stage != :cored { return none }
  @mud.hatch(id)
}

pub fn Fountain.pass_quiet_years(edit self, edit rng: Rng) {
  history.pass_quiet_years(edit @mud, edit rng)
}
