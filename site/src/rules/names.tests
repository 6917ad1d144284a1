import json
import ./advice { advice }
import ./families { four_lines, in_fourth_autumn }
import ./follower { follow, follow_era }
import ./game { Game }
import ./moves { Meddling, make, wait_days }
import ./players { played }
import ./samples { outside_isolates }
import ./saves { older_save }

fn shown(game: Game) -> List<Text> {
  game.entries().map(entry => game.nicknames.shown(entry.name))
}

test "a name loses the spaces at its ends, and is otherwise kept as it was typed" {
  (typed, kept) = each(
    (" Sunny ", "Sunny"),
    ("\u{a0}\tSunny\u{3000}", "Sunny"),
    ("x", "x"),
    ("old  CARP", "old  CARP"),
    ("  Abcdefghijklmnop  ", "Abcdefghijklmnop"),
    ("<b>zoë</b>", "<b>zoë</b>"),
  )

  var game = four_lines()
  game.rename("Berta", typed)
  expect shown(game) == ["Agnes", kept, "Clara", "Dido"]
}

test "a name with no character or with seventeen is refused, and nothing changes" {
  (typed, reason) = each(
    ("", Refusal.blank_name),
    ("   ", Refusal.blank_name),
    ("\u{a0}", Refusal.blank_name),
    ("Abcdefghijklmnopq", Refusal.long_name),
    ("Abcdefgh ijklmnop", Refusal.long_name),
  )

  var game = four_lines()
  game.rename("Berta", typed) catch refusal {
    expect refusal == reason and game == four_lines()
    return
  }

  panic("it was accepted")
}

test "an accented letter or an emoji is one character, however it's spelled" {
  letter = each("é", "e\u{301}", "魚", "🐟", "🇳🇱", "👩\u{200d}🔬")
  expect name_refusal(letter.repeat(16)) is none
  expect name_refusal(letter.repeat(17)) == :long_name
}

test "confirming a name as it is leaves the save as it was" {
  var game = four_lines()
  game.rename("Agnes", "Sunny")
  save = json.encode(game)
  game.rename("Agnes", "Sunny")
  game.rename("Berta", "Berta")
  expect json.encode(game) == save
}

test "lines can swap names, share them and take them back, and the next to hatch is still Edda" {
  var game = four_lines()
  for (line, typed) in [("Agnes", "Berta"), ("Berta", "Agnes"), ("Dido", "Edda")] {
    game.rename(line, typed)
  }

  _ = game.hatch_from_jar(2)
  expect shown(game) == ["Berta", "Agnes", "Clara", "Edda", "Edda"]
  game.rename("Dido", "Dido")
  expect shown(game) == ["Berta", "Agnes", "Clara", "Dido", "Edda"]
}

test "a line whose jar has gone can be renamed, and keeps her place in a later era's book" {
  var game = played(2, :breed, 360)
  game.rename("Ines", "Agnes 9")
  game.rename("Clara", "Old Carp")
  game.begin_next_era()
  game.rename("Agnes", "Zoe")
  expect shown(json.decode<Game>(json.encode(game)))
    == ["Agnes 9", "Hilda", "Greta", "Flora", "Edda", "Dido", "Old Carp", "Berta", "Zoe"]
}

test "a line with no entry can't be renamed" {
  var game = four_lines()
  game.empty_jar(0)
  game = json.decode<Game>(older_save(game))
  for line in ["Agnes", "Edda"] { expect game.rename(line, "Sunny") fails Refusal.no_entry }
}

test "a save from before there were nicknames opens as it was" {
  game = played(2, :breed, 272)
  save = json.encode(game)
  (before, rest) = save.cut_text(`,"nicknames":`)
  expect rest is not none and json.decode<Game>(before + "}") == game
}

const odd_letters: List<Text> = [
  "a",
  "7",
  " ",
  "ש",
  "ل",
  "٣",
  "\u{1e900}",
  "\u{200f}",
  "\u{202b}",
  "\u{202c}",
  "\u{202e}",
  "\u{2066}",
  "\u{2067}",
  "\u{2068}",
  "\u{2069}",
  "\u{2029}",
  "\u{85}",
]

test "whatever is in a name, only left-to-right text is left among her neighbors" (picks: [u8]) {
  name = picks.map(pick => odd_letters[pick % odd_letters.size]).join("")
  is_plain = name.chars.all(c => c is 'a' | '7' | ' ' | '\u{2029}' | '\u{85}')
  expect outside_isolates("<{set_apart(name)}>") == if is_plain { "<{name}>" } else { "<□>" }
}

// The advice is word for word what it would have been, with each line's nickname for her name.
fn check_nicknames(game: Game, words: Str, nickname: fn(Int) -> Text) {
  // "Berta 2" has to be replaced before "Berta" is.
  lines = game.bench_entries().map(entry => entry.name).reversed()
  var named = copy game, expected: Text = words
  for i, line in lines {
    named.rename(line, nickname(i)) catch refusal { panic("{refusal.message}") }
    expected = expected.replace(line, "<{i}>")
  }

  for i in 0..lines.size { expected = expected.replace("<{i}>", nickname(i)) }
  expect advice(named) == expected
}

fn check_any_nicknames(game: Game, words: Str) {
  check_nicknames(game, words, i => "élan {i}")
  check_nicknames(game, words, _ => "salty")
  check_nicknames(game, words, i => if i % 2 == 0 { "x" } else { "cross x with" })
  check_right_to_left(game, words)
}

// Each such name is in an isolate of its own, and so can't move what's around it.
fn check_right_to_left(game: Game, words: Str) {
  var named = copy game, expected: Text = words
  for line in game.bench_entries().map(entry => entry.name).reversed() {
    named.rename(line, "שרה") catch refusal { panic("{refusal.message}") }
    expected = expected.replace(line, "□")
  }

  expect outside_isolates(advice(named)) == expected
}

test "through two eras, nicknames change only the names in the advice" {
  set_time_limit(240s)
  var game = Game(u32(each(40..44)))
  for _ in 0..2 {
    follow_era(edit game, 3, check_any_nicknames)
    game.begin_next_era()
  }
}

test "nor do they change more if the player meddles" (seed: u8, moves: [Meddling; 30]) {
  set_time_limit(240s)
  var game = Game(seed)
  for move in moves {
    game.begin_year()
    make(edit game, move) catch _ {}
    check_any_nicknames(game, advice(game))
    _ = follow(edit game, advice(game))
    wait_days(edit game, 6)
  }
}

test "a name that begins a sentence gets no capital" {
  name = each("élan", "salty")
  var game = in_fourth_autumn()
  game.bring_males(2, 3)
  expect advice(game).ends_with(". Clara will lay resting eggs once her jar is crowded or hungry.")
  game.rename("Clara", name)
  expect advice(game).ends_with(". {name} will lay resting eggs once her jar is crowded or hungry.")
}
