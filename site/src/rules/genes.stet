// What a water flea inherits, and what that lets her bear.
import json { Json }
import random { Rng }

pub const top_level = 9

// Threats and tolerances share one scale, so a flea is safe up to her own level.
pub type Level = Int where 0 <= it <= top_level
pub type Year = Int where 0 <= it <= 1_000_000

pub table Threat | label: Str {
  heat           | "Heat"
  fish           | "Fish"
  salt           | "Salt"
}

pub data Levels is Json { heat: Level = 0, fish: Level = 0, salt: Level = 0 }

pub fn Levels.against(self, threat: Threat) -> Level {
  claim [(Threat.heat, @heat), (Threat.fish, @fish), (Threat.salt, @salt)].has((threat, result))

  match threat {
    :heat => @heat
    :fish => @fish
    :salt => @salt
  }
}

// Just that one of them, with the others at 0.
pub fn Levels.only(self, threat: Threat) -> Levels {
  match threat {
    :heat => Levels { heat: @heat }
    :fish => Levels { fish: @fish }
    :salt => Levels { salt: @salt }
  }
}

pub fn Levels.total(self) -> Int { @heat + @fish + @salt }

// How many levels those threats go beyond these scores, over all three.
pub fn Levels.shortfall(self, threats: Levels) -> Int {
  max(threats.heat - @heat, 0) + max(threats.fish - @fish, 0) + max(threats.salt - @salt, 0)
}

// A line that's one level short loses many fleas, but clones fast enough to replace them.
pub fn Levels.can_bear(self, threats: Levels) -> Bool {
  // No score is two short of its threat, and no two scores are both short.
  claim result == every threat: Threat {
    @against(threat) >= threats.against(threat)
      or (@against(threat) + 1 == threats.against(threat)
        and every other: Threat { other == threat or @against(other) >= threats.against(other) })
  }

  @shortfall(threats) <= 1
}

// A flea has two copies of each gene. Her roots are the years of the oldest and the newest of the
// old layers that her family came from.
pub data Genes is Json {
  from_mother: Levels,
  from_father: Levels,
  oldest_root: Year,
  newest_root: Year,
}

// The stronger copy of each gene is the one that shows.
pub fn Genes.tolerance(self) -> Levels {
  claim carries(self, result)
  claim every levels in [@from_mother, @from_father] {
    result.heat >= levels.heat and result.fish >= levels.fish and result.salt >= levels.salt
  }

  Levels {
    heat: max(@from_mother.heat, @from_father.heat),
    fish: max(@from_mother.fish, @from_father.fish),
    salt: max(@from_mother.salt, @from_father.salt),
  }
}

// How many levels the water goes beyond what she can bear, over all the threats.
pub fn Genes.shortfall(self, threats: Levels) -> Int {
  claim result >= 0
  claim (result == 0)
    == every threat: Threat { @tolerance().against(threat) >= threats.against(threat) }

  @tolerance().shortfall(threats)
}

pub fn Genes.can_bear(self, threats: Levels) -> Bool {
  claim result == (@shortfall(threats) <= 1)

  @tolerance().can_bear(threats)
}

pub table Kin | singular: Str   | plural: Str {
  descendant  | "Descendant"    | "Descendants"
  mixed       | "Child of both" | "Children of both"
  ancestor    | "Ancestor"      | "Ancestors"
}

// `home_year` is the year of the layer that was on top when the fountain last began to run.
pub fn Genes.kin(self, home_year: Year) -> Kin {
  if @newest_root < home_year {
    :ancestor
  } else if @oldest_root < home_year {
    :mixed
  } else {
    :descendant
  }
}

// An heir is a descendant or a child of both. Only heirs can earn a summer's second star.
pub fn Genes.is_heir(self, home_year: Year) -> Bool {
  claim result == (@newest_root >= home_year)

  @kin(home_year) != :ancestor
}

// The genes of a resting egg, which unlike a clone has a father.
pub fn cross(mother: Genes, father: Genes, edit rng: Rng) -> Genes {
  claim is_child(result, mother, father)

  Genes {
    from_mother: mother.pass_on(edit rng),
    from_father: father.pass_on(edit rng),
    oldest_root: min(mother.oldest_root, father.oldest_root),
    newest_root: max(mother.newest_root, father.newest_root),
  }
}

// She has one copy of each gene from each parent, and the roots of both their families.
pub spec fn is_child(child: Genes, mother: Genes, father: Genes) -> Bool {
  carries(mother, child.from_mother)
    and carries(father, child.from_father)
    and child.oldest_root == min(mother.oldest_root, father.oldest_root)
    and child.newest_root == max(mother.newest_root, father.newest_root)
}

// Each of those levels is one of her two copies of that gene.
pub spec fn carries(parent: Genes, passed: Levels) -> Bool {
  (passed.heat == parent.from_mother.heat or passed.heat == parent.from_father.heat)
    and (passed.fish == parent.from_mother.fish or passed.fish == parent.from_father.fish)
    and (passed.salt == parent.from_mother.salt or passed.salt == parent.from_father.salt)
}

fn Genes.pass_on(self, edit rng: Rng) -> Levels {
  Levels {
    heat: if rng.chance(0.5) { @from_mother.heat } else { @from_father.heat },
    fish: if rng.chance(0.5) { @from_mother.fish } else { @from_father.fish },
    salt: if rng.chance(0.5) { @from_mother.salt } else { @from_father.salt },
  }
}
