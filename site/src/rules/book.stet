// The stud book, with what its entries tell of each line's genes.
import ./chance { Chance, chance_to_bear }
import ./copies { Copies, Possible, anything, bred_from, purebred }
import ./entry { Entry }
import ./genes { Levels, Threat }
import ./names { hatching_order }

// What each line could have of each gene, by her name.
pub type Book { heat: Map<Text, Possible>, fish: Map<Text, Possible>, salt: Map<Text, Possible> }

pub fn Book.new(entries: [Entry]) -> Book {
  elders_first = entries.sorted_by(entry => hatching_order(entry.name))
  Book {
    heat: work_out(elders_first, :heat),
    fish: work_out(elders_first, :fish),
    salt: work_out(elders_first, :salt),
  }
}

// Each line goes by her own entry and those before it, so knowledge passes only down the family.
fn work_out(elders_first: [Entry], threat: Threat) -> Map<Text, Possible> {
  var known = Map<Text, Possible>()
  for entry in elders_first {
    at_birth = match entry.source {
      :dug_up(_) => if entry.is_purebred { purebred() } else { anything() }
      :bred(mother, father) => bred_from(look_up(known, mother), look_up(known, father))
    }

    known[entry.name] = at_birth.given(entry.scores.against(threat))
  }

  known
}

// A line who has no entry could have any pair.
fn look_up(known: Map<Text, Possible>, name: Str) -> Possible { known.get(name) else anything() }

pub fn Book.copies(self, name: Str) -> Copies {
  Copies {
    heat: look_up(@heat, name).bounds(),
    fish: look_up(@fish, name).bounds(),
    salt: look_up(@salt, name).bounds(),
  }
}

pub fn Book.chance(self, mother: Str, father: Str, threats: Levels) -> Chance {
  chance_to_bear(@copies(mother), @copies(father), threats)
}

// The entries of those lines and of all their forebears, elders first.
pub fn families_of(names: [Text], entries: [Entry]) -> List<Entry> {
  var wanted = Set.of(names), found = List<Entry>()
  for entry in reverse entries.sorted_by(entry => hatching_order(entry.name)) {
    if not wanted.has(entry.name) { continue }
    found.push(entry)
    if entry.source is :bred(mother, father) {
      wanted.add(mother)
      wanted.add(father)
    }
  }

  found.reversed()
}
