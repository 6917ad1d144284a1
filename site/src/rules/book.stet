// The stud book, with what its entries tell of each line's genes.
import ./chance { Chance, chance_to_bear, holds_true_chance, true_ways }
import ./copies { Copies, Possible, allows_child, anything, bred_from, purebred }
import ./entry { Entry }
import ./genes { Genes, Levels, Threat, carries }
import ./names { hatching_order }

// What each line could have of each gene, by her name.
pub type Book { heat: Map<Text, Possible>, fish: Map<Text, Possible>, salt: Map<Text, Possible> }

// `truth` has each line's real genes, and the facts in that entry are true of them.
pub spec fn is_true_to(entry: Entry, truth: Map<Text, Genes>) -> Bool {
  genes = truth.get(entry.name) else return false
  (every threat: Threat {
    if entry.scores.against(threat) is some(score) { score == genes.tolerance().against(threat) }
  })
    and match entry.source {
      :dug_up(_) => not entry.is_purebred or genes.from_mother == genes.from_father
      :bred(mother, father) => truth.get(mother) is some(hers)
        and truth.get(father) is some(his)
        and carries(hers, genes.from_mother)
        and carries(his, genes.from_father)
    }
}

// The book never lies. Whatever genes the lines really have, they lie within what it shows.
pub proof fn never_lies(
  entries: [Entry],
  truth: Map<Text, Genes>,
  mother: Str,
  father: Str,
  threats: Levels,
) {
  require every entry in entries { is_true_to(entry, truth) }
  require truth.has(mother) and truth.has(father)
  claim Book(entries).copies(mother).holds(truth[mother])
  claim Book(entries)
    .chance(mother, father, threats)
    .holds(true_ways(truth[mother], truth[father], threats))

  book = Book(entries)

  // Each parent's copies hold, and so their cross's chance does.
  holds_line(book, truth, mother)
  holds_line(book, truth, father)
  holds_true_chance(book.copies(mother), book.copies(father), truth[mother], truth[father], threats)
}

pub fn Book.new(entries: [Entry]) -> Book {
  claim every truth: Map<Text, Genes> {
    if (every entry in entries { is_true_to(entry, truth) }) {
      allows(result.heat, truth, :heat)
        and allows(result.fish, truth, :fish)
        and allows(result.salt, truth, :salt)
    }
  }

  elders_first = entries.sorted_by(entry => hatching_order(entry.name))
  Book {
    heat: work_out(elders_first, :heat),
    fish: work_out(elders_first, :fish),
    salt: work_out(elders_first, :salt),
  }
}

// Each line goes by her own entry and those before it, so knowledge passes only down the family.
fn work_out(elders_first: [Entry], threat: Threat) -> Map<Text, Possible> {
  claim every truth: Map<Text, Genes> {
    if (every entry in elders_first { is_true_to(entry, truth) }) { allows(result, truth, threat) }
  }

  var known = Map<Text, Possible>()
  for entry in elders_first {
    // Nothing true has been ruled out so far, and the step below carries that to her.
    invariant every truth: Map<Text, Genes> {
      if (every it in elders_first { is_true_to(it, truth) }) { allows(known, truth, threat) }
    }

    prove every truth: Map<Text, Genes> {
      if is_true_to(entry, truth) and allows(known, truth, threat) {
        possible_for(entry, known, threat).allows(truth[entry.name], threat)
      }
    } by {
      allows_entry(entry, known, truth, threat)
    }

    known[entry.name] = possible_for(entry, known, threat)
  }

  known
}

fn possible_for(entry: Entry, known: Map<Text, Possible>, threat: Threat) -> Possible {
  at_birth = match entry.source {
    :dug_up(_) => if entry.is_purebred { purebred() } else { anything() }
    :bred(mother, father) => bred_from(look_up(known, mother), look_up(known, father))
  }

  at_birth.given(entry.scores.against(threat))
}

spec fn allows(known: Map<Text, Possible>, truth: Map<Text, Genes>, threat: Threat) -> Bool {
  every name, possible in known {
    truth.get(name) is some(genes) and possible.allows(genes, threat)
  }
}

// A line who has no entry could have any pair.
fn look_up(known: Map<Text, Possible>, name: Str) -> Possible { known.get(name) else anything() }

pub fn Book.copies(self, name: Str) -> Copies {
  Copies {
    heat: look_up(@heat, name).bounds(),
    fish: look_up(@fish, name).bounds(),
    salt: look_up(@salt, name).bounds(),
  }
}

pub fn Book.chance(self, mother: Str, father: Str, threats: Levels) -> Chance {
  chance_to_bear(@copies(mother), @copies(father), threats)
}

// The entries of those lines and of all their forebears, elders first.
pub fn families_of(names: [Text], entries: [Entry]) -> List<Entry> {
  var wanted = Set.of(names), found = List<Entry>()
  for entry in reverse entries.sorted_by(entry => hatching_order(entry.name)) {
    if not wanted.has(entry.name) { continue }
    found.push(entry)
    if entry.source is :bred(mother, father) {
      wanted.add(mother)
      wanted.add(father)
    }
  }

  found.reversed()
}

proof fn allows_entry(
  entry: Entry,
  known: Map<Text, Possible>,
  truth: Map<Text, Genes>,
  threat: Threat,
) {
  claim if is_true_to(entry, truth) and allows(known, truth, threat) {
    possible_for(entry, known, threat).allows(truth[entry.name], threat)
  }

  if is_true_to(entry, truth)
      and allows(known, truth, threat)
      and entry.source is :bred(mother, father) {
    allows_name(known, truth, mother, threat)
    allows_name(known, truth, father, threat)
    allows_child(
      look_up(known, mother),
      look_up(known, father),
      truth[mother],
      truth[father],
      truth[entry.name],
      threat,
    )
  }
}

proof fn allows_name(
  known: Map<Text, Possible>,
  truth: Map<Text, Genes>,
  name: Str,
  threat: Threat,
) {
  require allows(known, truth, threat) and truth.has(name)
  claim look_up(known, name).allows(truth[name], threat)
}

proof fn holds_line(book: Book, truth: Map<Text, Genes>, name: Str) {
  require allows(book.heat, truth, :heat) and allows(book.fish, truth, :fish)
  require allows(book.salt, truth, :salt) and truth.has(name)
  claim book.copies(name).holds(truth[name])

  allows_name(book.heat, truth, name, :heat)
  allows_name(book.fish, truth, name, :fish)
  allows_name(book.salt, truth, name, :salt)
}
