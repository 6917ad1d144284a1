// How the advice sizes up the lines on the bench. It goes by the stud book and the layers' clues.
import ./book { Book }
import ./copies { Bounds, Copies }
import ./entry { Entry }
import ./game { Game }
import ./genes { Genes, Level, Levels, Threat, top_level }
import ./jar { Jar, Source }
import ./leads { promise_of }
import ./mud { Mud }
import ./seasons { threats_in }

// Her scores are at least `sure`, and there's reason to think that they could be `hoped`.
pub data Prospect { jar: Jar, is_heir: Bool, sure: Levels, hoped: Levels }

pub fn prospects(game: Game) -> List<Prospect> {
  // A line from a weak layer is hoped to be no better than she's known to be.
  claim every line in result {
    every i, layer in game.fountain.mud.layers {
      if line.jar.source == :dug_up(layer.year) and game.fountain.mud.is_weak(i) {
        line.hoped == line.sure
      }
    }
  }

  entries = game.bench_entries()
  book = Book(entries)
  hopes = hopes_of(entries, book, game.fountain.mud)
  game.lines().map(jar => {
    Prospect {
      jar,
      is_heir: jar.genes.is_heir(game.home_year()),
      sure: book.copies(jar.name).least_scores(),
      hoped: within(book.copies(jar.name), promise(jar.source, hopes, game.fountain.mud)),
    }
  })
}

fn hopes_of(elders_first: [Entry], book: Book, mud: Mud) -> Map<Text, Levels> {
  var hopes = Map<Text, Levels>()
  for entry in elders_first {
    hopes[entry.name] = within(book.copies(entry.name), promise(entry.source, hopes, mud))
  }

  hopes
}

// The book allows an untested line any score, but it's only worth looking for one that her layer or
// her parents had. A parent with no entry might have had anything.
fn promise(source: Source, hopes: Map<Text, Levels>, mud: Mud) -> Levels {
  anything = Levels { heat: top_level, fish: top_level, salt: top_level }
  match source {
    :dug_up(year) => promise_of(mud, year)
    :bred(mother, father) =>
      best_of(hopes.get(mother) else anything, hopes.get(father) else anything)
  }
}

fn within(copies: Copies, wanted: Levels) -> Levels {
  Levels {
    heat: nearest_score(copies.heat, wanted.heat),
    fish: nearest_score(copies.fish, wanted.fish),
    salt: nearest_score(copies.salt, wanted.salt),
  }
}

fn nearest_score(bounds: Bounds, level: Level) -> Level {
  max(bounds.lowest.stronger, min(level, bounds.highest.stronger))
}

pub fn best_of(first: Levels, second: Levels) -> Levels {
  Levels {
    heat: max(first.heat, second.heat),
    fish: max(first.fish, second.fish),
    salt: max(first.salt, second.salt),
  }
}

pub fn Prospect.is_alive(self) -> Bool { @jar.count() > 0 }

pub fn Prospect.is_known_to_bear(self, threats: Levels) -> Bool {
  @is_alive() and @sure.can_bear(threats)
}

// Orders the lines that can bear a summer, best first. An heir is worth a second star, a fed line
// will last, and higher scores are of more use in other summers.
pub fn Prospect.preference(self) -> (Bool, Bool, Int) {
  (not @is_heir, not @jar.is_fed, -@sure.total())
}

pub fn best_bearer(bench: [Prospect], threats: Levels) -> Prospect? {
  bench.filter(line => line.is_known_to_bear(threats)).min_by(line => line.preference())
}

// A test that could show her to be better than she's known to be.
pub fn Prospect.open_test(self, threats: Levels) -> Threat? {
  claim (result is none) == every threat: Threat {
    @sure.against(threat) >= threats.against(threat)
      or @sure.against(threat) >= @hoped.against(threat)
  }

  threats_in(threats).first_where(threat => {
    @sure.against(threat) < min(@hoped.against(threat), threats.against(threat))
  })
}
