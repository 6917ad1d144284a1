// What can be told of a line's two copies of each gene, from her parentage and her tests.
import ./genes { Genes, Level, Levels, Threat, carries, top_level }

// A line's two copies of one gene.
pub data Pair { stronger: Level, weaker: Level }

pub fn pair_of(genes: Genes, threat: Threat) -> Pair {
  (first, second) = (genes.from_mother.against(threat), genes.from_father.against(threat))
  Pair { stronger: max(first, second), weaker: min(first, second) }
}

const any_pair = all_pairs()

fn all_pairs() -> List<Pair> {
  var pairs = List<Pair>()
  for stronger in 0..=top_level {
    for weaker in 0..=stronger { pairs.push(Pair { stronger, weaker }) }
  }

  pairs
}

// Every pair that a line could have. Their lowest and highest wouldn't do, since a mother with
// 8 and 1 can't pass on a 5.
pub type Possible { pub readonly pairs: List<Pair> }

pub spec fn Possible.allows(self, genes: Genes, threat: Threat) -> Bool {
  @pairs.has(pair_of(genes, threat))
}

pub fn anything() -> Possible {
  claim every genes: Genes {
    every threat: Threat { result.allows(genes, threat) }
  }

  Possible { pairs: any_pair }
}

pub fn purebred() -> Possible {
  claim every genes: Genes {
    every threat: Threat {
      if genes.from_mother == genes.from_father { result.allows(genes, threat) }
    }
  }

  Possible { pairs: any_pair.filter(pair => pair.stronger == pair.weaker) }
}

// She has one copy from each parent.
pub fn bred_from(mother: Possible, father: Possible) -> Possible {
  claim every stronger: Level {
    every weaker: Level {
      if weaker <= stronger
          and ((mother.could_pass(stronger) and father.could_pass(weaker))
            or (father.could_pass(stronger) and mother.could_pass(weaker))) {
        result.pairs.has(Pair { stronger, weaker })
      }
    }
  }

  (hers, his) = (mother.passed_on(), father.passed_on())
  Possible {
    pairs: any_pair.filter(pair => {
      (hers[pair.stronger] and his[pair.weaker]) or (his[pair.stronger] and hers[pair.weaker])
    }),
  }
}

pub spec fn Possible.could_pass(self, level: Int) -> Bool {
  any pair in @pairs { pair.stronger == level or pair.weaker == level }
}

// Whether she could pass on each level.
fn Possible.passed_on(self) -> List<Bool> {
  claim result.size == 10 and every level in 0..10 { result[level] == @could_pass(level) }

  List.filled_by(top_level + 1, level => {
    @pairs.any(pair => pair.stronger == level or pair.weaker == level)
  })
}

// A test's score is her stronger copy.
pub fn Possible.given(self, score: Level?) -> Possible {
  claim every pair in @pairs {
    if score is none or score == pair.stronger { result.pairs.has(pair) }
  }

  Possible { pairs: @pairs.filter(pair => score is none or score == pair.stronger) }
}

// Each of a line's two copies of a gene, at the lowest and the highest that it could be.
pub data Bounds { lowest: Pair, highest: Pair }

pub spec fn Bounds.holds(self, pair: Pair) -> Bool {
  @lowest.stronger <= pair.stronger <= @highest.stronger
    and @lowest.weaker <= pair.weaker <= @highest.weaker
}

// Only a save that was edited by hand can leave no pair possible, and then nothing is known.
pub fn Possible.bounds(self) -> Bounds {
  claim every pair in @pairs { result.holds(pair) }

  (stronger, weaker) = (@pairs.map(pair => pair.stronger), @pairs.map(pair => pair.weaker))
  Bounds {
    lowest: Pair { stronger: stronger.min() else 0, weaker: weaker.min() else 0 },
    highest: Pair { stronger: stronger.max() else top_level, weaker: weaker.max() else top_level },
  }
}

// The score that a test would give, if it could give only one.
pub fn Bounds.score(self) -> Level? {
  claim every pair: Pair {
    if @holds(pair) and result is some(score) { score == pair.stronger }
  }

  if @lowest.stronger == @highest.stronger { @lowest.stronger } else { none }
}

// Such as "8 and 0–1".
pub fn Bounds.text(self) -> Text {
  "{span(@lowest.stronger, @highest.stronger)} and {span(@lowest.weaker, @highest.weaker)}"
}

pub fn span(low: Int, high: Int) -> Text {
  if low == high { "{low}" } else { "{low}–{high}" }
}

pub data Copies { heat: Bounds, fish: Bounds, salt: Bounds }

// Each of her true copies lies within what's shown.
pub spec fn Copies.holds(self, genes: Genes) -> Bool {
  @heat.holds(pair_of(genes, :heat))
    and @fish.holds(pair_of(genes, :fish))
    and @salt.holds(pair_of(genes, :salt))
}

pub fn Copies.against(self, threat: Threat) -> Bounds {
  match threat {
    :heat => @heat
    :fish => @fish
    :salt => @salt
  }
}

// The lowest that each of her scores could be.
pub fn Copies.least_scores(self) -> Levels {
  Levels { heat: @heat.lowest.stronger, fish: @fish.lowest.stronger, salt: @salt.lowest.stronger }
}

// A child's true copies are among those that her parents' possible ones give.
pub proof fn allows_child(
  mother: Possible,
  father: Possible,
  hers: Genes,
  his: Genes,
  child: Genes,
  threat: Threat,
) {
  require mother.allows(hers, threat) and father.allows(his, threat)
  require carries(hers, child.from_mother) and carries(his, child.from_father)
  claim bred_from(mother, father).allows(child, threat)
}
