// Where things lie in the picture of the fountain, which is cut open down the middle.
import ../rules/game { Game }
import ../rules/mud { Column, Layer, columns }
import ../rules/seasons { days_in_year }
import ./pen { Box }

pub const width = 960.0
pub const height = 660.0
pub const basin = Box { left: 64.0, top: 168.0, right: 896.0, bottom: 644.0 }
pub const water_line = 186.0
pub const middle = width / 2.0
pub const column_width = (basin.right - basin.left) / F64(columns)

const old_layer_depth = 28.0
const new_layer_depth = 14.0
const deepest_mud = 270.0

// The height at which each layer begins, from the bottom up, and lastly the mud's surface. Over
// many eras the layers are pressed thinner, so that there's always room for water.
pub fn layer_edges(game: Game) -> List<F64> {
  var depths = game.fountain.mud.layers.map(layer => full_depth(layer))
  if game.phase() == :running {
    depths[depths.size - 1] *= 0.3 + 0.7 * F64(game.day) / F64(days_in_year)
  }

  squeeze = min(deepest_mud / depths.sum(), 1.0)
  var edges: List<F64> = [basin.bottom]
  for depth in depths { edges.push(edges[edges.size - 1] - depth * squeeze) }
  edges
}

fn full_depth(layer: Layer) -> F64 {
  if layer.past == :yours { new_layer_depth } else { old_layer_depth }
}

// Every layer sags in the same way, so none can cross another.
pub fn ripple(x: F64) -> F64 { 2.6 * (x / 71.0).sin() + 1.4 * (x / 23.0 + 1.0).sin() }

pub fn column_middle(column: Column) -> F64 { basin.left + (F64(column) + 0.5) * column_width }
