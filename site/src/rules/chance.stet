// The chance that the egg of a cross can bear a summer.
import ./copies { Copies, Pair, pair_of, span }
import ./genes { Genes, Level, Levels, Threat }

// Each parent passes on one of two copies of each of three genes, and all the ways are as likely.
pub const ways_to_deal = 64

// How many of those ways give an egg that can bear it, with every copy at its lowest and then at
// its highest.
pub data Chance { lowest: Int, highest: Int }

pub fn chance_to_bear(mother: Copies, father: Copies, threats: Levels) -> Chance {
  Chance {
    lowest: ways_to_bear(
      deal(mother.heat.lowest, father.heat.lowest, threats.heat),
      deal(mother.fish.lowest, father.fish.lowest, threats.fish),
      deal(mother.salt.lowest, father.salt.lowest, threats.salt),
    ),
    highest: ways_to_bear(
      deal(mother.heat.highest, father.heat.highest, threats.heat),
      deal(mother.fish.highest, father.fish.highest, threats.fish),
      deal(mother.salt.highest, father.salt.highest, threats.salt),
    ),
  }
}

// Of the four ways to deal one gene, how many leave an egg safe, and how many one point short.
data Deals { safe: Int, one_short: Int }

fn deal(mother: Pair, father: Pair, level: Level) -> Deals {
  scores = [
    max(mother.stronger, father.stronger), max(mother.stronger, father.weaker),
    max(mother.weaker, father.stronger), max(mother.weaker, father.weaker),
  ]
  Deals {
    safe: scores.count(score => score >= level),
    one_short: scores.count(score => score == level - 1),
  }
}

// She can be one point short of one threat, if she's safe from the other two.
fn ways_to_bear(heat: Deals, fish: Deals, salt: Deals) -> Int {
  heat.safe * fish.safe * salt.safe
    + heat.one_short * fish.safe * salt.safe
    + heat.safe * fish.one_short * salt.safe
    + heat.safe * fish.safe * salt.one_short
}

// Such as "50–100%", or "25%".
pub fn Chance.text(self) -> Text { "{span(percent(@lowest), percent(@highest))}%" }

fn percent(ways: Int) -> Int {
  require ways >= 0

  // It's the nearest whole percent, and a half is rounded up.
  claim result * 64 - 32 <= ways * 100 < result * 64 + 32

  (ways * 100 + ways_to_deal / 2) / ways_to_deal
}

pub spec fn Chance.holds(self, ways: Int) -> Bool { @lowest <= ways <= @highest }

// How many of the 64 eggs that those two could have are at most one point short in all.
pub spec fn true_ways(mother: Genes, father: Genes, threats: Levels) -> Int {
  count_bearing(
    shortfalls(mother, father, threats, :heat),
    shortfalls(mother, father, threats, :fish),
    shortfalls(mother, father, threats, :salt),
  )
}

spec fn count_bearing(heat: [Int], fish: [Int], salt: [Int]) -> Int {
  heat.sum(first => count_after(first, fish, salt))
}

spec fn count_after(first: Int, fish: [Int], salt: [Int]) -> Int {
  fish.sum(second => count_last(first + second, salt))
}

spec fn count_last(so_far: Int, salt: [Int]) -> Int { salt.count(third => so_far + third <= 1) }

// How far short of one threat an egg is, for each copy of her mother's and each of her father's.
spec fn shortfalls(mother: Genes, father: Genes, threats: Levels, threat: Threat) -> [Int] {
  (a, b) = (mother.from_mother.against(threat), mother.from_father.against(threat))
  (c, d) = (father.from_mother.against(threat), father.from_father.against(threat))
  level = threats.against(threat)
  [
    max(level - max(a, c), 0),
    max(level - max(a, d), 0),
    max(level - max(b, c), 0),
    max(level - max(b, d), 0),
  ]
}

// If two lines' copies lie within what's shown of them, so does their cross's true chance.
pub proof fn holds_true_chance(
  mother: Copies,
  father: Copies,
  hers: Genes,
  his: Genes,
  threats: Levels,
) {
  require mother.holds(hers) and father.holds(his)
  claim chance_to_bear(mother, father, threats).holds(true_ways(hers, his, threats))

  heat = deal(pair_of(hers, :heat), pair_of(his, :heat), threats.heat)
  fish = deal(pair_of(hers, :fish), pair_of(his, :fish), threats.fish)
  salt = deal(pair_of(hers, :salt), pair_of(his, :salt), threats.salt)
  deals_tally(hers, his, threats, :heat)
  deals_tally(hers, his, threats, :fish)
  deals_tally(hers, his, threats, :salt)
  counts_by_tallies(
    shortfalls(hers, his, threats, :heat),
    shortfalls(hers, his, threats, :fish),
    shortfalls(hers, his, threats, :salt),
    heat,
    fish,
    salt,
  )
  better_deals_bear_more(
    deal(mother.heat.lowest, father.heat.lowest, threats.heat),
    deal(mother.fish.lowest, father.fish.lowest, threats.fish),
    deal(mother.salt.lowest, father.salt.lowest, threats.salt),
    heat,
    fish,
    salt,
  )
  better_deals_bear_more(
    heat,
    fish,
    salt,
    deal(mother.heat.highest, father.heat.highest, threats.heat),
    deal(mother.fish.highest, father.fish.highest, threats.fish),
    deal(mother.salt.highest, father.salt.highest, threats.salt),
  )
}

spec fn tallies(deals: Deals, gaps: [Int]) -> Bool {
  gaps.all(gap => gap >= 0)
    and deals.safe == gaps.count(gap => gap == 0)
    and deals.one_short == gaps.count(gap => gap == 1)
}

proof fn deals_tally(hers: Genes, his: Genes, threats: Levels, threat: Threat) {
  claim tallies(
    deal(pair_of(hers, threat), pair_of(his, threat), threats.against(threat)),
    shortfalls(hers, his, threats, threat),
  )
}

proof fn counts_by_tallies(hs: [Int], fs: [Int], ss: [Int], heat: Deals, fish: Deals, salt: Deals) {
  require tallies(heat, hs) and tallies(fish, fs) and tallies(salt, ss)
  claim count_bearing(hs, fs, ss) == ways_to_bear(heat, fish, salt)

  counts_all(hs, fs, ss)
  counts_after(0, fs, ss)
  counts_after(1, fs, ss)
  counts_last(0, ss)
  counts_last(1, ss)
  counts_last(2, ss)
}

proof fn counts_last(so_far: Int, ss: [Int]) {
  require so_far >= 0 and ss.all(gap => gap >= 0)
  claim count_last(so_far, ss)
    == (if so_far <= 1 { ss.count(gap => gap == 0) } else { 0 })
      + (if so_far == 0 { ss.count(gap => gap == 1) } else { 0 })

  if ss.size > 0 { counts_last(so_far, ss[..ss.size - 1]) }
}

proof fn counts_after(first: Int, fs: [Int], ss: [Int]) {
  require first >= 0 and fs.all(gap => gap >= 0) and ss.all(gap => gap >= 0)
  claim count_after(first, fs, ss)
    == fs.count(gap => gap == 0) * count_last(first, ss)
      + fs.count(gap => gap == 1) * count_last(first + 1, ss)

  if fs.size > 0 { counts_after(first, fs[..fs.size - 1], ss) }
}

proof fn counts_all(hs: [Int], fs: [Int], ss: [Int]) {
  require hs.all(gap => gap >= 0) and fs.all(gap => gap >= 0) and ss.all(gap => gap >= 0)
  claim count_bearing(hs, fs, ss)
    == hs.count(gap => gap == 0) * count_after(0, fs, ss)
      + hs.count(gap => gap == 1) * count_after(1, fs, ss)

  if hs.size > 0 {
    gap = hs[hs.size - 1]
    counts_all(hs[..hs.size - 1], fs, ss)
    counts_after(gap, fs, ss)
    counts_last(gap, ss)
  }
}

spec fn is_no_worse(better: Deals, worse: Deals) -> Bool {
  0 <= worse.safe <= better.safe
    and worse.one_short >= 0
    and better.one_short >= 0
    and worse.safe + worse.one_short <= better.safe + better.one_short <= 4
}

proof fn better_deals_bear_more(a: Deals, b: Deals, c: Deals, x: Deals, y: Deals, z: Deals) {
  require is_no_worse(x, a) and is_no_worse(y, b) and is_no_worse(z, c)
  claim ways_to_bear(a, b, c) <= ways_to_bear(x, y, z)

  prove ways_to_bear(a, b, c) <= ways_to_bear(x, b, c)
  prove ways_to_bear(x, b, c) <= ways_to_bear(x, y, c)
  prove ways_to_bear(x, y, c) <= ways_to_bear(x, y, z)
}
