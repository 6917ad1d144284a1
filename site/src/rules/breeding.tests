// These go by the advice's words, since those are all that a player gets.
import ./advice { advice }
import ./book { Book }
import ./families { family, hatch_made_up, test_line }
import ./follower { follow, follow_era }
import ./genes { Level }
import ./moves { Meddling, hatch_from, make, wait_days }
import ./mud { Egg }
import ./players { come_back, played }
import ./samples { outside_isolates }
import ./saves { rewritten, with_replaced }

// The same player's stars in each summer, over the same seeds, before the advice could breed. She
// emptied a jar for herself when it needed one.
const stars_before = [80, 76, 80, 80, 12, 2]

test "following only the advice saves the last summer, at no cost to the others" {
  set_time_limit(240s)
  days_between = each(1, 5)
  var stars = List.filled(years_in_era, 0), saved = 0
  for seed in 0..40 {
    var game = Game(u32(seed))
    follow_era(edit game, days_between, (_, _) => {})
    for summer in 0..years_in_era { stars[summer] += game.outcome(summer)?.stars() else 0 }
    if game.outcome(years_in_era - 1)?.stars() is some(1 | 2) { saved += 1 }
  }

  expect saved >= 30
  if days_between == 1 { expect saved == 40 and stars.sum() >= 470 }
  for summer, before in stars_before { expect stars[summer] >= before }
}

// The living lines that the whole book shows to be at most a point short of that summer.
pub fn known_bearers(game: Game, book: Book, summer: Int) -> List<Text> {
  game.lines().filter(jar => jar.count() > 0).map(jar => jar.name).filter(name => {
    copies = book.copies(name)
    Threat.all.sum(
      it => max(game.summers[summer].against(it) - copies.against(it).lowest.stronger, 0)
    ) <= 1
  })
}

// What has to be true of any advice.
pub fn check_advice(game: Game, words: Str) {
  (text, book) = (words.lower_ascii(), Book(game.entries()))
  is_full = game.jars.all(jar => jar is not none)
  expect game.year_number < 6 or not ["spring", "wait"].any(word => text.contains(word))
  expect text.contains("to make room") == (is_full and text.contains("hatch "))
  expect (text.contains("cross ")
      and not text.contains("to cross with")
      and not text.contains("no cross is"))
    == text.contains("an egg's chance of bearing")
  for jar in game.lines() {
    name = jar.name.lower_ascii()
    for threat in Threat.all {
      is_asked = text.contains("test {name} for {threat.name}")
        or text.contains(
          "give {name} a few days to clone herself, and then test her for {threat.name}"
        )
      if is_asked and book.copies(jar.name).against(threat).score() is not none {
        expect jar.tested.is_empty() and text.contains("{name} can bear it, but release needs")
      }
    }

    if not text.contains("empty {name}'s jar") { continue }
    expect not text.contains("eggs in {name}'s jar") and not text.contains(". {name} can bear it")
    for summer in 0..years_in_era {
      if game.outcome(summer) is none { expect known_bearers(game, book, summer) != [jar.name] }
    }
  }
}

test "through two eras, the advice can be followed, wastes no test and spares the lines it needs" {
  set_time_limit(240s)
  var game = Game(u32(each(40..46)))
  for _ in 0..2 {
    follow_era(edit game, 2, check_advice)
    game.begin_next_era()
  }
}

test "that holds too if the player makes moves of her own" (seed: u8, moves: [Meddling; 45]) {
  set_time_limit(240s)
  var game = Game(seed)
  for move in moves {
    game.begin_year()
    make(edit game, move) catch _ {}
    for _ in 0..3 {
      check_advice(game, advice(game))
      if not follow(edit game, advice(game)) { break }
    }

    wait_days(edit game, 4)
  }
}

// The advice is word for word what it would have been, with each line's nickname for her name.
fn check_nicknames(game: Game, words: Str, nickname: fn(Int) -> Text) {
  // "Berta 2" has to be replaced before "Berta" is.
  lines = game.bench_entries().map(entry => entry.name).reversed()
  var named = copy game, expected: Text = words
  for i, line in lines {
    named.rename(line, nickname(i)) catch refusal { panic("{refusal.message}") }
    expected = expected.replace(line, "<{i}>")
  }

  for i in 0..lines.size { expected = expected.replace("<{i}>", nickname(i)) }
  expect advice(named) == expected
}

fn check_any_nicknames(game: Game, words: Str) {
  check_nicknames(game, words, i => "élan {i}")
  check_nicknames(game, words, _ => "salty")
  check_nicknames(game, words, i => if i % 2 == 0 { "x" } else { "cross x with" })
  check_right_to_left(game, words)
}

// Each such name is in an isolate of its own, and so can't move what's around it.
fn check_right_to_left(game: Game, words: Str) {
  var named = copy game, expected: Text = words
  for line in game.bench_entries().map(entry => entry.name).reversed() {
    named.rename(line, "שרה") catch refusal { panic("{refusal.message}") }
    expected = expected.replace(line, "□")
  }

  expect outside_isolates(advice(named)) == expected
}

test "through two eras, nicknames change only the names in the advice" {
  set_time_limit(240s)
  var game = Game(u32(each(40..44)))
  for _ in 0..2 {
    follow_era(edit game, 3, check_any_nicknames)
    game.begin_next_era()
  }
}

test "nor do they change more if the player meddles" (seed: u8, moves: [Meddling; 30]) {
  set_time_limit(240s)
  var game = Game(seed)
  for move in moves {
    game.begin_year()
    make(edit game, move) catch _ {}
    check_any_nicknames(game, advice(game))
    _ = follow(edit game, advice(game))
    wait_days(edit game, 6)
  }
}

test "a name that begins a sentence gets no capital" {
  name = each("élan", "salty")
  var game = in_fourth_autumn()
  game.bring_males(2, 3)
  expect advice(game).ends_with(". Clara will lay resting eggs once her jar is crowded or hungry.")
  game.rename("Clara", name)
  expect advice(game).ends_with(". {name} will lay resting eggs once her jar is crowded or hungry.")
}

// It's the fourth autumn, and heat and fish come next.
fn in_fourth_autumn(salt: Level = 0) -> Game {
  var game = family(days_before: 150, salt: salt)
  wait_days(edit game, 230 - game.censuses.size)
  game
}

test "with five full jars and no old match, the advice names a cross, and then a jar to empty" {
  var game = in_fourth_autumn()
  expect advice(game)
    == "2031 brings heat and fish. Cross Agnes with Edda. An egg's chance of bearing heat and fish is 50%."
  game.bring_males(0, 4)
  expect advice(game).ends_with("Agnes will lay resting eggs once her jar is crowded or hungry.")
  wait_days(edit game, 8)
  expect advice(game)
    .ends_with("Hatch one of the eggs in Agnes's jar. To make room, first empty Berta's jar.")
}

test "the advice is the same whatever the untested genes are" {
  var game = in_fourth_autumn(salt: 3)
  game.bring_males(0, 4)
  for _ in 0..6 {
    for salt in [0, 9] {
      expect advice(rewritten(game, `"salt":3`, "\"salt\":{salt}")) == advice(game)
    }

    while not follow(edit game, advice(game)) { wait_days(edit game, 1) }
  }
}

test "a line that the book knows can bear it is tested only when it's time for her release" {
  var game = family()
  expect game.summers[1] == Levels { fish: 7 } and game.year_number == 1
  expect advice(game)
    .starts_with("2028 brings fish. Edda can bear it. Release her line that spring. For 2029, ")
  wait_days(edit game, 61 - game.day)
  expect advice(game)
    == "2028 brings fish. Edda can bear it, but release needs a real test. Test Edda for salt."
  game.run_test(4, :salt)
  expect advice(game).contains("Edda can bear it. Release her line soon")
}

test "the daughter of a line from a weak layer isn't counted on either" {
  var game = come_back(0, :watch)
  hatch_from(edit game, 11)
  wait_days(edit game, 22)
  _ = game.hatch_from_jar(0)
  expect advice(game).starts_with("2200 brings heat. Read the clues")
}

test "the only line that's known to bear a later summer isn't named, though she's no use for the next" {
  var game = played(2, :watch, 1)
  for scores in [Levels { heat: 7 }, Levels { salt: 7 }, Levels { heat: 5, salt: 5 }] {
    _ = hatch_made_up(edit game, scores, 4)
  }

  for _ in 0..2 { _ = hatch_made_up(edit game, Levels {}, 5) }
  for name in ["Agnes", "Berta", "Clara"] { test_line(edit game, name, [:heat, :salt]) }
  for column in [3, 4] { game.take_core(column) }
  expect advice(game).ends_with("a layer that knew fish. To make room, first empty Clara's jar.")
}

test "with no egg left that could help, the advice says so, and looks to a later summer" {
  var game = played(2, :watch, 1)
  game.take_core(3)
  eggs = game.fountain.mud.eggs
  spent = eggs.map(egg => if egg.layer == 2 { Egg { ..egg, stage: :hatched } } else { egg })
  game = with_replaced(game, eggs, spent)
  expect advice(game)
    == "2028 brings fish. No old egg is a match for that, and no cross is known to give one. For 2029, hatch an egg from 1755."
}
