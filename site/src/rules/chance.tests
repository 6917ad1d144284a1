import ./book { Book }
import ./copies { Bounds, pair_of }
import ./families { family, hatch_made_up, heat_and_fish, test_line }
import ./follower { follow_era }
import ./game { Game }
import ./genes { Genes, Threat }
import ./players { played }

const heat_alone = Levels { heat: 7 }

fn shown(game: Game, mother: Str, father: Str, threats: Levels) -> Text {
  game.bench_book().chance(mother, father, threats).text()
}

test "Clara's chances go by the father and the summer, whatever the untested genes are" {
  game = family(salt: each(0, 6, 9))
  expect ["Edda", "Dido", "Clara"].map(father => shown(game, "Clara", father, heat_and_fish))
    == ["25%", "50%", "0%"]
  expect shown(game, "Clara", "Clara", heat_alone) == "75%"
  expect shown(game, "Clara", "Edda", Levels { heat: 7, fish: 7, salt: 7 }) == "0–25%"
}

// Each of those lines has hatched from her layer, and has been tested for heat and fish.
fn with_lines(lines: [(Levels, Size)]) -> Game {
  var game = played(2, :watch, 1)
  for (scores, layer) in lines { _ = hatch_made_up(edit game, scores, layer) }
  for name in ["Agnes", "Berta"] { test_line(edit game, name, [:heat, :fish]) }
  game
}

test "an egg can be one point short of one threat, but not of two" {
  game = with_lines([(Levels { heat: 6 }, 1), (Levels { fish: 6 }, 2)])
  expect shown(game, "Agnes", "Berta", heat_alone) == "100%"
  expect shown(game, "Agnes", "Berta", heat_and_fish) == "0%"
}

test "a line from the player's own layers may or may not breed true" {
  game = with_lines([(Levels { heat: 8 }, 6), (Levels { fish: 7 }, 2)])
  expect shown(game, "Agnes", "Berta", heat_and_fish) == "50–100%"
}

test "halves are rounded up" {
  expect Chance { lowest: 8, highest: 24 }.text() == "13–38%"
  expect Chance { lowest: 1, highest: 27 }.text() == "2–42%"
}

fn exactly(genes: Genes) -> Copies {
  [heat, fish, salt] = Threat.all.map(threat => {
    Bounds { lowest: pair_of(genes, threat), highest: pair_of(genes, threat) }
  }) else panic("there are three threats")

  Copies { heat, fish, salt }
}

fn gametes(genes: Genes) -> List<Levels> {
  both = [genes.from_mother, genes.from_father]
  List.filled_by(8, i => {
    Levels { heat: both[i % 2].heat, fish: both[i / 2 % 2].fish, salt: both[i / 4].salt }
  })
}

// A slow model, which makes all 64 eggs and asks each.
fn counted_ways(mother: Genes, father: Genes, threats: Levels) -> Int {
  gametes(mother).sum(from_mother => {
    gametes(father)
      .count(from_father => Genes { ..mother, from_mother, from_father }.can_bear(threats))
  })
}

test "known parents' chance is that of counting their eggs" (
  mother: Genes,
  father: Genes,
  threats: Levels,
) {
  ways = counted_ways(mother, father, threats)
  expect chance_to_bear(exactly(mother), exactly(father), threats)
    == Chance { lowest: ways, highest: ways }
}

test "the bench's book has all that the whole one has of its lines and their visitors" {
  game = played(u32(each(0..4)), :breed, each(30, 90, 200))
  for jar in game.lines() {
    for name in [jar.name, jar.father_name()] {
      expect game.bench_book().copies(name) == Book(game.entries()).copies(name)
    }
  }
}

test "crosses are judged by the next hard summer, or else by the last" {
  (days, summer) = each((0, 1), (30, 1), (103, 1), (104, 2), (224, 4), (343, 5), (360, 5))
  expect played(2, :watch, days).summer_to_breed_for() == summer
}

// Checks the book against the genes of every line that `truth` has seen in a jar.
fn check_book(game: Game, edit truth: Map<Text, Genes>) {
  for jar in game.lines() { truth[jar.name] = jar.genes }
  book = Book(game.entries())
  expect game.entries().size == truth.size
  for name, genes in truth {
    for threat in Threat.all {
      (shown, pair) = (book.copies(name).against(threat), pair_of(genes, threat))
      expect shown.lowest.stronger <= pair.stronger <= shown.highest.stronger
      expect shown.lowest.weaker <= pair.weaker <= shown.highest.weaker
    }
  }

  (bench, threats) = (game.bench_book(), game.summers[game.day % 5 + 1])
  for jar in game.lines() {
    for father in [jar.name] + game.suitors(jar) {
      chance = bench.chance(jar.name, father, threats)
      expect chance == book.chance(jar.name, father, threats)
      expect chance.lowest <= counted_ways(jar.genes, truth[father], threats) <= chance.highest
    }
  }
}

test "through two eras of breeding, the true copies and chances lie within the book's" {
  set_time_limit(240s)
  var game = Game(u32(each(0..4))), truth = Map<Text, Genes>()
  for era in 0..2 {
    // The second era has lines from the player's own layers, whose copies may differ.
    for layer in [11, 10, 9][..era * 3] {
      game.take_core(layer) catch _ {}
      _ = game.hatch(game.fountain.mud.cored_from(layer).first() else continue)
      check_book(game, edit truth)
    }

    follow_era(edit game, 4, (now, _) => check_book(now, edit truth))
    game.begin_next_era()
  }

  expect game.entries().any(entry => entry.source is :dug_up(_) and not entry.is_purebred)
}
