// What has to be true of any advice. This goes by its words and the whole stud book, and never by
// the plan that it's checking.
import ./book { Book }
import ./game { Game }
import ./genes { Threat }
import ./seasons { years_in_era }

// The living lines that the whole book shows to be at most a point short of that summer.
pub fn known_bearers(game: Game, book: Book, summer: Int) -> List<Text> {
  game.lines().filter(jar => jar.count() > 0).map(jar => jar.name).filter(name => {
    copies = book.copies(name)
    Threat.all.sum(
      it => max(game.summers[summer].against(it) - copies.against(it).lowest.stronger, 0)
    ) <= 1
  })
}

// It wastes no test, gives each cross's chance, and makes room without losing a line that's needed.
pub fn check_advice(game: Game, words: Str) {
  (text, book) = (words.lower_ascii(), Book(game.entries()))
  is_full = game.jars.all(jar => jar is not none)
  expect game.year_number < 6 or not ["spring", "wait"].any(word => text.contains(word))
  expect text.contains("to make room") == (is_full and text.contains("hatch "))
  expect (text.contains("cross ")
      and not text.contains("to cross with")
      and not text.contains("no cross is"))
    == text.contains("an egg's chance of bearing")
  for jar in game.lines() {
    name = jar.name.lower_ascii()
    for threat in Threat.all {
      is_asked = text.contains("test {name} for {threat.name}")
        or text.contains(
          "give {name} a few days to clone herself, and then test her for {threat.name}"
        )
      if is_asked and book.copies(jar.name).against(threat).score() is not none {
        expect jar.tested.is_empty() and text.contains("{name} can bear it, but release needs")
      }
    }

    if not text.contains("empty {name}'s jar") { continue }
    expect not text.contains("eggs in {name}'s jar") and not text.contains(". {name} can bear it")
    for summer in 0..years_in_era {
      if game.outcome(summer) is none { expect known_bearers(game, book, summer) != [jar.name] }
    }
  }
}
