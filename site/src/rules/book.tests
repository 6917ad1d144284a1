import json
import ./entry { Scores }
import ./families { breed, family, hatch_made_up, test_line, untested_family }
import ./game { Game }
import ./genes { Level, Levels }
import ./names { line_name }
import ./players { played }
import ./refusal { Refusal }
import ./saves { older_save }

fn reads(game: Game, name: Str, threat: Threat) -> Text {
  Book(game.entries()).copies(name).against(threat).text()
}

test "one test gives both copies of a line from an old layer, but not of one from the player's" {
  (layer, heat, fish) = each((1, "8 and 8", "0–9 and 0–9"), (6, "8 and 0–8", "0–9 and 0–9"))
  var game = played(2, :watch, 1)
  _ = hatch_made_up(edit game, Levels { heat: 8 }, layer)
  test_line(edit game, "Agnes", [:heat])
  expect reads(game, "Agnes", :heat) == heat and reads(game, "Agnes", :fish) == fish
}

test "a parent's later test narrows her daughter, who still needs her own to be released" {
  var game = untested_family()
  test_line(edit game, "Agnes", [:heat])
  expect reads(game, "Clara", :heat) == "8–9 and 0–8"
  test_line(edit game, "Berta", [:heat])
  expect reads(game, "Clara", :heat) == "8 and 1"
  expect game.release(2) fails Refusal.untested
}

test "the daughters of tested lines are known without a test" {
  game = family()
  expect [reads(game, "Clara", :heat), reads(game, "Clara", :fish)] == ["8 and 1", "2 and 0"]
  expect [reads(game, "Edda", :heat), reads(game, "Edda", :fish)] == ["1 and 0", "7 and 2"]
}

test "a daughter's test narrows her own copies, and nobody else's" {
  // Flora's luck depends on the day that her family began.
  (days_before, heat) = each((1, "1 and 0–1"), (2, "8 and 0–1"))
  var game = family(days_before: days_before)
  for slot in [0, 1, 3] { game.empty_jar(slot) }
  for _ in 0..2 { _ = breed(edit game, "Clara", "Edda") }
  expect reads(game, "Flora", :heat) == "1–8 and 0–1"
  before = Book(game.entries())
  test_line(edit game, "Flora", [:heat, :salt])
  expect reads(game, "Flora", :heat) == heat
  for name in ["Agnes", "Berta", "Clara", "Dido", "Edda", "Greta"] {
    expect Book(game.entries()).copies(name) == before.copies(name)
  }
}

test "a parent who left before there was a book could have had any pair" {
  var game = family()
  test_line(edit game, "Clara", [:heat])
  for slot in [0, 1, 3, 4] { game.empty_jar(slot) }
  expect reads(game, "Clara", :heat) == "8 and 1"
  expect reads(json.decode<Game>(older_save(game)), "Clara", :heat) == "8 and 0–8"
}

fn founder(name: Str, heat: Level) -> Entry {
  Entry { name, source: :dug_up(1540), is_purebred: true, scores: Scores { heat } }
}

fn daughter(name: Str, mother: Str, father: Str, heat: Level? = none) -> Entry {
  Entry { name, source: :bred(mother, father), is_purebred: false, scores: Scores { heat } }
}

test "a mother with 8 and 1 passes on nothing in between, whatever order the entries are in" {
  entries = [
    founder("Agnes", 8),
    founder("Berta", 1),
    daughter("Clara", "Agnes", "Berta"),
    founder("Dido", 5),
    daughter("Edda", "Clara", "Dido", heat: 5),
  ]
  expect Book(entries).copies("Edda").heat.text() == "5 and 1"
  expect Book(entries.reversed()).copies("Edda").heat.text() == "5 and 1"
}

test "a line's own males are taken separately from her" {
  entries = [
    Entry { ..founder("Agnes", 0), scores: Scores {} },
    daughter("Berta", "Agnes", "Agnes", heat: 6),
  ]
  expect Book(entries).copies("Berta").heat.text() == "6 and 0–6"
}

// A slow model of the rules, which lists each pair of copies that a line could have, in both
// orders.
fn model_pairs(entries: [Entry], name: Str) -> List<(Int, Int)> {
  every_pair = List.filled_by(100, i => (i / 10, i % 10))
  entry = entries.first_where(it => it.name == name) else return every_pair
  pairs = match entry.source {
    :dug_up(_) => every_pair.filter(((a, b)) => a == b or not entry.is_purebred)
    :bred(mother, father) => {
      hers = Set.of(model_pairs(entries, mother).flat_map(((a, b)) => [a, b]))
      his = Set.of(model_pairs(entries, father).flat_map(((a, b)) => [a, b]))
      every_pair.filter(((a, b)) => hers.has(a) and his.has(b))
    }
  }

  pairs.filter(((a, b)) => entry.scores.heat is none or entry.scores.heat == max(a, b))
}

type Birth {
  parents: (u8, u8)?,
  copies: (Level, Level),
  is_purebred: Bool,
  passed: (Bool, Bool),
  is_tested: Bool,
  has_entry: Bool,
}

test "any family's copies are just as wide as the model's, and hold the truth" (
  births: [Birth; 7],
) {
  var entries = List<Entry>(), truth = List<(Level, Level)>()
  for i, birth in births {
    var entry = Entry { ..founder(line_name(i), 0), is_purebred: birth.is_purebred }
    var own = if birth.is_purebred { (birth.copies.0, birth.copies.0) } else { birth.copies }
    if birth.parents is some((mother, father)) and i > 0 {
      (hers, his) = (truth[mother % i], truth[father % i])
      own = (
        if birth.passed.0 { hers.0 } else { hers.1 },
        if birth.passed.1 { his.0 } else { his.1 },
      )
      entry = daughter(line_name(i), line_name(mother % i), line_name(father % i))
    }

    entry.scores.heat = if birth.is_tested { max(own.0, own.1) } else { none }
    truth.push(own)
    if birth.has_entry { entries.push(entry) }
  }

  book = Book(entries)
  for i, (a, b) in truth {
    (shown, pairs) = (book.copies(line_name(i)).heat, model_pairs(entries, line_name(i)))
    (stronger, weaker) = (pairs.map(((x, y)) => max(x, y)), pairs.map(((x, y)) => min(x, y)))
    expect stronger.min() == shown.lowest.stronger and stronger.max() == shown.highest.stronger
    expect weaker.min() == shown.lowest.weaker and weaker.max() == shown.highest.weaker
    expect shown.lowest.stronger <= max(a, b) <= shown.highest.stronger
    expect shown.lowest.weaker <= min(a, b) <= shown.highest.weaker
  }
}

test "the same parentage and tests give the same book, whatever the untested genes are" {
  salt = each(1..=9)
  expect Book(family(salt: salt).entries()) == Book(family().entries())
}
