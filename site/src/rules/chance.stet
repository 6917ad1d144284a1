// The chance that the egg of a cross can bear a summer.
import ./copies { Copies, Pair, span }
import ./genes { Level, Levels }

// Each parent passes on one of two copies of each of three genes, and all the ways are as likely.
pub const ways_to_deal = 64

// How many of those ways give an egg that can bear it, with every copy at its lowest and then at
// its highest.
pub data Chance { lowest: Int, highest: Int }

pub fn chance_to_bear(mother: Copies, father: Copies, threats: Levels) -> Chance {
  Chance {
    lowest: ways_to_bear(
      deal(mother.heat.lowest, father.heat.lowest, threats.heat),
      deal(mother.fish.lowest, father.fish.lowest, threats.fish),
      deal(mother.salt.lowest, father.salt.lowest, threats.salt),
    ),
    highest: ways_to_bear(
      deal(mother.heat.highest, father.heat.highest, threats.heat),
      deal(mother.fish.highest, father.fish.highest, threats.fish),
      deal(mother.salt.highest, father.salt.highest, threats.salt),
    ),
  }
}

// Of the four ways to deal one gene, how many leave an egg safe, and how many one point short.
data Deals { safe: Int, one_short: Int }

fn deal(mother: Pair, father: Pair, level: Level) -> Deals {
  scores = [
    max(mother.stronger, father.stronger), max(mother.stronger, father.weaker),
    max(mother.weaker, father.stronger), max(mother.weaker, father.weaker),
  ]
  Deals {
    safe: scores.count(score => score >= level),
    one_short: scores.count(score => score == level - 1),
  }
}

// She can be one point short of one threat, if she's safe from the other two.
fn ways_to_bear(heat: Deals, fish: Deals, salt: Deals) -> Int {
  heat.safe * fish.safe * salt.safe
    + heat.one_short * fish.safe * salt.safe
    + heat.safe * fish.one_short * salt.safe
    + heat.safe * fish.safe * salt.one_short
}

// Such as "50–100%", or "25%".
pub fn Chance.text(self) -> Text { "{span(percent(@lowest), percent(@highest))}%" }

fn percent(ways: Int) -> Int {
  require ways >= 0

  // It's the nearest whole percent, and a half is rounded up.
  claim result * 64 - 32 <= ways * 100 < result * 64 + 32

  (ways * 100 + ways_to_deal / 2) / ways_to_deal
}
