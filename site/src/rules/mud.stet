// The mud on the fountain's floor, and every egg that has ever been buried in it.
import json { Json }
import ./genes { Genes, Levels, Year }

// The floor is divided into this many narrow columns, and a core takes one of them.
pub const columns = 16
pub type Column = Int where 0 <= it < columns

pub type Past = first_water | hot_summers | carp | flood | drought | quiet | yours

// `threats` is what the water was like while the layer was settling.
pub data Layer is Json { year: Year, past: Past, threats: Levels }

pub type Stage = buried | cored | hatched

// `layer` is a position in the mud's layers.
pub data Egg is Json { genes: Genes, layer: Size, column: Column, stage: Stage }

// A core's hole goes through the layers that were there when it was taken.
pub data Hole is Json { column: Column, layer_count: Size }

// The layers run from the bottom up. An egg's id is its position in `eggs`, where it stays even
// after it has hatched.
pub type Mud {
  pub readonly layers: List<Layer>,
  pub readonly eggs: List<Egg>,
  pub readonly holes: List<Hole>,
}
  // Newer mud always lies above older mud.
  // allow(slow-guard): An era adds only seven layers.
  claim every upper in 0..@layers.size {
    every lower in 0..upper { @layers[lower].year < @layers[upper].year }
  }
  claim @layers.size > 0
  claim every egg in @eggs { egg.layer < @layers.size }
  claim every method { follows(old self, self) }

pub Mud is Json

// The mud only ever grows. No layer moves, and no egg moves, changes its genes or comes back from
// having hatched or been dug up. New eggs never go under the layer that was on top.
pub spec fn follows(before: Mud, after: Mud) -> Bool {
  before.layers.size <= after.layers.size
    and before.eggs.size <= after.eggs.size
    and (every i, layer in before.layers { after.layers[i] == layer })
    and (every id, egg in before.eggs { is_same_egg(egg, after.eggs[id]) })
    and (every id in before.eggs.size..after.eggs.size {
      after.eggs[id].layer >= before.layers.size - 1
    })
}

spec fn is_same_egg(before: Egg, after: Egg) -> Bool {
  after.genes == before.genes
    and after.layer == before.layer
    and after.column == before.column
    and (before.stage != :hatched or after.stage == :hatched)
    and (before.stage != :cored or after.stage != :buried)
}

pub fn Mud.new(bottom: Layer) -> Mud { Mud { layers: [bottom], eggs: [], holes: [] } }

pub fn Mud.top(self) -> Layer {
  claim every layer in @layers { layer.year <= result.year }
  claim @layers.has(result)

  @layers[@layers.size - 1]
}

// Starts a new layer, `years_later` than the one on top.
pub fn Mud.settle(edit self, years_later: Int, past: Past, threats: Levels) {
  require years_later > 0
  claim @layers == old @layers + [Layer { year: old @top().year + years_later, past, threats }]

  @layers.push(Layer { year: @top().year + years_later, past, threats })
}

pub fn Mud.bury(edit self, genes: Genes, column: Column) {
  claim @eggs == old @eggs + [Egg { genes, layer: @layers.size - 1, column, stage: :buried }]

  @eggs.push(Egg { genes, layer: @layers.size - 1, column, stage: :buried })
}

pub fn Mud.buried_under(self, column: Column) -> Size {
  @eggs.count(egg => egg.column == column and egg.stage == :buried)
}

pub fn Mud.buried_in(self, layer: Size) -> Size {
  @eggs.count(egg => egg.layer == layer and egg.stage == :buried)
}

// The ids of a layer's eggs that have been brought up and are waiting to hatch.
pub fn Mud.cored_from(self, layer: Size) -> List<Int> {
  List
    .filled_by(@eggs.size, id => id)
    .filter(id => { @eggs[id].layer == layer and @eggs[id].stage == :cored })
}

// One of the player's own layers is weak if under a quarter of its eggs are within a level of its
// summer. Every egg that was buried in it counts, wherever it is now.
pub spec fn Mud.is_weak(self, layer: Int) -> Bool {
  @layers[layer].past == :yours
    and hardy_in(@eggs, layer, @layers[layer].threats) * 4 < laid_in(@eggs, layer)
}

spec fn laid_in(eggs: [Egg], layer: Int) -> Int { eggs.count(egg => egg.layer == layer) }

spec fn hardy_in(eggs: [Egg], layer: Int, summer: Levels) -> Int {
  eggs.count(egg => egg.layer == layer and egg.genes.shortfall(summer) <= 1)
}

// Whether each layer is weak. The page asks after every move, so this reads the eggs only once.
pub fn Mud.weak_layers(self) -> List<Bool> {
  claim result.size == @layers.size
  claim every layer in 0..@layers.size { result[layer] == @is_weak(layer) }

  // A calm year's layer is never weak, and nor is an old or a quiet one.
  claim every i, layer in @layers {
    if layer.threats == Levels {} or layer.past != :yours { not result[i] }
  }

  var laid = List.filled(@layers.size, 0), hardy = List.filled(@layers.size, 0)
  for at, egg in @eggs {
    invariant every i, layer in @layers {
      laid[i] == laid_in(@eggs[..at], i) and hardy[i] == hardy_in(@eggs[..at], i, layer.threats)
    }

    laid[egg.layer] += 1
    if egg.genes.can_bear(@layers[egg.layer].threats) { hardy[egg.layer] += 1 }
  }

  List.filled_by(@layers.size, i => @layers[i].past == :yours and hardy[i] * 4 < laid[i])
}

// Lifts out all the eggs that are buried in one column, and no others.
pub fn Mud.core(edit self, column: Column) {
  claim @eggs.size == old @eggs.size
  claim @holes == old @holes + [Hole { column, layer_count: @layers.size }]
  claim every id, egg in old @eggs {
    @eggs[id].stage
      == if egg.column == column and egg.stage == :buried { :cored } else { egg.stage }
  }

  @eggs = @eggs.map(egg => {
    if egg.column == column and egg.stage == :buried { Egg { ..egg, stage: :cored } } else { egg }
  })

  @holes.push(Hole { column, layer_count: @layers.size })
}

// Gives the genes of the flea that comes out, or none if the egg has hatched before.
pub fn Mud.hatch(edit self, id: Size) -> Genes? {
  require id < @eggs.size
  claim result == if old @eggs[id].stage == :hatched { none } else { some(old @eggs[id].genes) }
  claim @eggs[id].stage == :hatched
  claim every other, egg in old @eggs { other == id or @eggs[other] == egg }

  if @eggs[id].stage == :hatched { return none }
  @eggs[id].stage = :hatched
  @eggs[id].genes
}
