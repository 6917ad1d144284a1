import json
import ./families { four_lines }
import ./game { Game }
import ./players { played }
import ./samples { outside_isolates }
import ./saves { older_save }

fn shown(game: Game) -> List<Text> {
  game.entries().map(entry => game.nicknames.shown(entry.name))
}

test "a name loses the spaces at its ends, and is otherwise kept as it was typed" {
  (typed, kept) = each(
    (" Sunny ", "Sunny"),
    ("\u{a0}\tSunny\u{3000}", "Sunny"),
    ("x", "x"),
    ("old  CARP", "old  CARP"),
    ("  Abcdefghijklmnop  ", "Abcdefghijklmnop"),
    ("<b>zoë</b>", "<b>zoë</b>"),
  )

  var game = four_lines()
  game.rename("Berta", typed)
  expect shown(game) == ["Agnes", kept, "Clara", "Dido"]
}

test "a name with no character or with seventeen is refused, and nothing changes" {
  (typed, reason) = each(
    ("", Refusal.blank_name),
    ("   ", Refusal.blank_name),
    ("\u{a0}", Refusal.blank_name),
    ("Abcdefghijklmnopq", Refusal.long_name),
    ("Abcdefgh ijklmnop", Refusal.long_name),
  )

  var game = four_lines()
  game.rename("Berta", typed) catch refusal {
    expect refusal == reason and game == four_lines()
    return
  }

  panic("it was accepted")
}

test "an accented letter or an emoji is one character, however it's spelled" {
  letter = each("é", "e\u{301}", "魚", "🐟", "🇳🇱", "👩\u{200d}🔬")
  expect name_refusal(letter.repeat(16)) is none
  expect name_refusal(letter.repeat(17)) == :long_name
}

test "confirming a name as it is leaves the save as it was" {
  var game = four_lines()
  game.rename("Agnes", "Sunny")
  save = json.encode(game)
  game.rename("Agnes", "Sunny")
  game.rename("Berta", "Berta")
  expect json.encode(game) == save
}

test "lines can swap names, share them and take them back, and the next to hatch is still Edda" {
  var game = four_lines()
  for (line, typed) in [("Agnes", "Berta"), ("Berta", "Agnes"), ("Dido", "Edda")] {
    game.rename(line, typed)
  }

  _ = game.hatch_from_jar(2)
  expect shown(game) == ["Berta", "Agnes", "Clara", "Edda", "Edda"]
  game.rename("Dido", "Dido")
  expect shown(game) == ["Berta", "Agnes", "Clara", "Dido", "Edda"]
}

test "a line whose jar has gone can be renamed, and keeps her place in a later era's book" {
  var game = played(2, :breed, 360)
  game.rename("Ines", "Agnes 9")
  game.rename("Clara", "Old Carp")
  game.begin_next_era()
  game.rename("Agnes", "Zoe")
  expect shown(json.decode<Game>(json.encode(game)))
    == ["Agnes 9", "Hilda", "Greta", "Flora", "Edda", "Dido", "Old Carp", "Berta", "Zoe"]
}

test "a line with no entry can't be renamed" {
  var game = four_lines()
  game.empty_jar(0)
  game = json.decode<Game>(older_save(game))
  for line in ["Agnes", "Edda"] { expect game.rename(line, "Sunny") fails Refusal.no_entry }
}

test "a save from before there were nicknames opens as it was" {
  game = played(2, :breed, 272)
  save = json.encode(game)
  (before, rest) = save.cut_text(`,"nicknames":`)
  expect rest is not none and json.decode<Game>(before + "}") == game
}

const odd_letters: List<Text> = [
  "a",
  "7",
  " ",
  "ש",
  "ل",
  "٣",
  "\u{1e900}",
  "\u{200f}",
  "\u{202b}",
  "\u{202c}",
  "\u{202e}",
  "\u{2066}",
  "\u{2067}",
  "\u{2068}",
  "\u{2069}",
  "\u{2029}",
  "\u{85}",
]

test "whatever is in a name, only left-to-right text is left among her neighbors" (picks: [u8]) {
  name = picks.map(pick => odd_letters[pick % odd_letters.size]).join("")
  is_plain = name.chars.all(c => c is 'a' | '7' | ' ' | '\u{2029}' | '\u{85}')
  expect outside_isolates("<{set_apart(name)}>") == if is_plain { "<{name}>" } else { "<□>" }
}
