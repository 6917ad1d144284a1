// Which of the mud's layers are worth trying against some threats.
import ./game { Game }
import ./genes { Levels, Threat, Year }
import ./mud { Egg, Layer, Mud, Stage }

// A layer that has an egg to try, and whether one is in the player's cores already.
pub data Lead { year: Year, is_cored: Bool }

// Its egg is in the player's cores, or she has a core to take, or this era will bring her one.
pub spec fn Lead.is_in_reach(self, game: Game) -> Bool {
  @is_cored or game.cores_left > 0 or game.year_number < 6
}

// That layer met all of those threats, and isn't weak.
pub spec fn is_good_lead(mud: Mud, layer: Int, threats: Levels) -> Bool {
  not mud.is_weak(layer) and every threat: Threat {
    mud.layers[layer].threats.against(threat) >= threats.against(threat)
  }
}

// An ancestor's egg from such a layer is at that stage.
pub spec fn has_sleeper(game: Game, threats: Levels, stage: Stage) -> Bool {
  any egg in game.fountain.mud.eggs {
    egg.stage == stage
      and egg.layer < game.fountain.home_layer()
      and is_good_lead(game.fountain.mud, egg.layer, threats)
  }
}

pub fn ancestor_lead(game: Game, threats: Levels) -> Lead? {
  claim (result?.is_cored == true) == has_sleeper(game, threats, :cored)
  claim (result is none)
    == not (has_sleeper(game, threats, :cored) or has_sleeper(game, threats, :buried))

  // The layer that it names is never a weak one.
  claim if result is some(lead) {
    any i, layer in game.fountain.mud.layers {
      layer.year == lead.year and is_good_lead(game.fountain.mud, i, threats)
    }
  }

  mud = game.fountain.mud
  home = game.fountain.home_layer()
  is_lead = good_leads(mud, threats)
  lead_among(mud, mud.eggs.filter(egg => egg.layer < home and is_lead[egg.layer]))
}

pub fn descendant_lead(game: Game) -> Lead? {
  home = game.fountain.home_layer()
  lead_among(game.fountain.mud, game.fountain.mud.eggs.filter(egg => egg.layer == home))
}

fn lead_among(mud: Mud, sleepers: [Egg]) -> Lead? {
  egg = sleepers.first_where(it => it.stage == :cored)
    else sleepers.first_where(it => it.stage == :buried)
    else return none
  Lead { year: mud.layers[egg.layer].year, is_cored: egg.stage == :cored }
}

// Whether each layer is worth trying against those threats.
fn good_leads(mud: Mud, threats: Levels) -> List<Bool> {
  is_weak = mud.weak_layers()
  List.filled_by(mud.layers.size, i => not is_weak[i] and has_known(mud.layers[i], threats))
}

fn has_known(layer: Layer, threats: Levels) -> Bool {
  Threat.all.all(threat => layer.threats.against(threat) >= threats.against(threat))
}

// What an untested line from that year's layer can be hoped to bear.
pub fn promise_of(mud: Mud, year: Year) -> Levels {
  claim every i, layer in mud.layers {
    if layer.year == year {
      result == if mud.is_weak(i) { Levels {} } else { layer.threats }
    }
  }

  at = mud.layers.find_where(layer => layer.year == year) else return Levels {}
  if mud.layers[at].past == :yours and mud.weak_layers()[at] { return Levels {} }
  mud.layers[at].threats
}
