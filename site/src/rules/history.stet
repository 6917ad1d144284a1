// What the fountain lived through before anyone came to look, and the eggs that each time left.
import random { Rng }
import ./genes { Genes, Level, Levels, Year, top_level }
import ./mud { Layer, Mud, Past, columns }
import ./seasons { describe, hard_level }

pub const quiet_years = 90
const eggs_in_old_layer = 14
const eggs_in_quiet_layer = 48

// This is the oldest first. Each layer's eggs scatter around its threats.
const old_layers: List<Layer> = [
  Layer { year: 1410, past: :first_water, threats: Levels { heat: 1, fish: 2, salt: 1 } },
  Layer { year: 1540, past: :hot_summers, threats: Levels { heat: hard_level } },
  Layer { year: 1660, past: :carp, threats: Levels { fish: hard_level } },
  Layer { year: 1755, past: :flood, threats: Levels { salt: hard_level } },
  Layer { year: 1860, past: :drought, threats: Levels { heat: 4, salt: 4 } },
]

pub table title(past: Past) -> Str {
  :first_water => "The first water"
  :hot_summers => "The hot summers"
  :carp        => "The abbot's carp"
  :flood       => "The sea flood"
  :drought     => "The long drought"
  :quiet       => "The quiet years"
  :yours       => "Your time"
}

// What can be seen in each layer, which hints at what its fleas can bear.
pub fn clues(mud: Mud) -> List<Text> {
  claim result.size == mud.layers.size
  claim every layer, text in result {
    text.ends_with(". Few of its eggs can bear that.") == mud.is_weak(layer)
  }

  is_weak = mud.weak_layers()
  List.filled_by(mud.layers.size, i => clue(mud.layers[i], is_weak[i]))
}

fn clue(layer: Layer, is_weak: Bool) -> Text {
  if layer.past != :yours { return relics(layer.past) }
  silt = "{relics(layer.past)} from a year of {describe(layer.threats)}"
  if is_weak { "{silt}. Few of its eggs can bear that." } else { silt }
}

table relics(past: Past) -> Str {
  :first_water => "Mason's chips, and little else"
  :hot_summers => "Olive pollen and fig seeds"
  :carp        => "Fish scales and small bones"
  :flood       => "Sea shells and a crust of salt"
  :drought     => "Baked clay, a little salty"
  :quiet       => "Leaves and wishing coins"
  :yours       => "Silt"
}

pub fn ancient_mud(edit rng: Rng) -> Mud {
  var mud = Mud(old_layers[0])
  scatter_eggs(edit mud, eggs_in_old_layer, edit rng)
  for layer in old_layers[1..] {
    mud.settle(layer.year - mud.top().year, layer.past, layer.threats)
    scatter_eggs(edit mud, eggs_in_old_layer, edit rng)
  }

  pass_quiet_years(edit mud, edit rng)
  mud
}

// With nothing to fear for so long, the fleas lose every tolerance that they had.
pub fn pass_quiet_years(edit mud: Mud, edit rng: Rng) {
  mud.settle(quiet_years, :quiet, Levels {})
  scatter_eggs(edit mud, eggs_in_quiet_layer, edit rng)
}

// The eggs are dealt across the columns like cards, so that nearly any core finds something from
// each layer.
fn scatter_eggs(edit mud: Mud, count: Int, edit rng: Rng) {
  layer = mud.top()
  var order = List.filled_by(columns, column => column)
  rng.shuffle(edit order)
  for i in 0..count {
    mud.bury(suited_to(layer.threats, layer.year, edit rng), order[i % columns])
  }
}

fn suited_to(threats: Levels, year: Year, edit rng: Rng) -> Genes {
  levels = Levels {
    heat: near(threats.heat, edit rng),
    fish: near(threats.fish, edit rng),
    salt: near(threats.salt, edit rng),
  }

  Genes { from_mother: levels, from_father: levels, oldest_root: year, newest_root: year }
}

// Sisters differ by a few levels, which is why a line is worth testing.
fn near(level: Level, edit rng: Rng) -> Level { (level - 2 + rng.below(5)).clamp(0, top_level) }
