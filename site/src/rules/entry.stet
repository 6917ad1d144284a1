// A line's entry in the stud book. It holds what the player has seen of her, and none of her genes,
// so nothing that's worked out from entries can give those away.
import json { Json }
import ./genes { Level, Threat }
import ./jar { Jar, Source }
import ./mud { Mud }

// A score is none until she has had that test.
pub data Scores is Json { heat: Level? = none, fish: Level? = none, salt: Level? = none }

pub fn Scores.against(self, threat: Threat) -> Level? {
  match threat {
    :heat => @heat
    :fish => @fish
    :salt => @salt
  }
}

// She's purebred if her egg came from an old or a quiet layer.
pub data Entry is Json { name: Text, source: Source, is_purebred: Bool, scores: Scores }

pub fn entry_of(jar: Jar, mud: Mud) -> Entry {
  claim result.name == jar.name and result.source == jar.source
  claim every threat: Threat { result.scores.against(threat) == jar.known(threat) }
  claim result.is_purebred
    == any layer in mud.layers { jar.source == :dug_up(layer.year) and layer.past != :yours }

  Entry {
    name: jar.name,
    source: jar.source,
    is_purebred: mud.layers.any(
      layer => jar.source == :dug_up(layer.year) and layer.past != :yours
    ),
    scores: Scores { heat: jar.known(:heat), fish: jar.known(:fish), salt: jar.known(:salt) },
  }
}

// The book never peeks, since it's made from entries alone, and untested genes don't show in one.
pub proof fn never_peeks(jar: Jar, other: Jar, mud: Mud, other_mud: Mud) {
  require jar.name == other.name and jar.source == other.source and mud.layers == other_mud.layers
  require every threat: Threat { jar.known(threat) == other.known(threat) }
  claim entry_of(jar, mud) == entry_of(other, other_mud)
}
