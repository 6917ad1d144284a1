import random
import ./genes { Threat }

test "the old mud holds a line that can bear each threat, and its top layer holds none" (
  seed: u16,
) {
  var rng = random.new(seed)
  mud = ancient_mud(edit rng)
  expect mud.layers.map(layer => layer.year) == [1410, 1540, 1660, 1755, 1860, 1950]
  for threat in Threat.all {
    expect mud.eggs.any(egg => egg.genes.tolerance().against(threat) >= 6)
    expect mud.eggs.all(egg => egg.layer < 5 or egg.genes.tolerance().against(threat) <= 2)
  }
}

test "eggs from one layer differ, so a line is worth testing" (seed: u16) {
  var rng = random.new(seed)
  mud = ancient_mud(edit rng)
  scores = Set.of(mud.eggs.filter(egg => egg.layer == 1).map(egg => egg.genes.tolerance().heat))
  expect scores.size > 1 and scores.all(score => 5 <= score <= 9)
}
