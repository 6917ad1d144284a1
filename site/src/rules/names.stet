// The lines' names, which are given out in turn, and begin again with a number once they run out.
// The rules know a line by that name for good. The player can give her a nickname, which is shown
// in its place.
import json { Json }
import unicode
import ./refusal { Refusal }

pub const longest_name = 16

const names: List<Text> = [
  "Agnes", "Berta", "Clara", "Dido", "Edda", "Flora", "Greta", "Hilda", "Ines", "Juno", "Kira",
  "Lotte", "Mabel", "Nell", "Orla", "Pia", "Rosa", "Sabine", "Thea", "Una", "Vera", "Wilma",
]

pub fn line_name(lines_before: Size) -> Text {
  name = names[lines_before % names.size]
  round = lines_before / names.size + 1
  if round == 1 { name } else { "{name} {round}" }
}

// Sorts lines as they hatched. Their names are all that a save has to tell that by.
pub fn hatching_order(name: Str) -> (Int, Int) {
  (word, round) = name.cut(' ')
  (round?.to_int() else 1, names.find_where(it => it == word) else names.size)
}

// Characters are counted as a reader sees them, however many code points each one takes.
pub fn name_refusal(typed: Str) -> Refusal? {
  name = unicode.trim(typed)
  if name.is_empty() { return :blank_name }
  if unicode.grapheme_count(name) > longest_name { return :long_name }
  none
}

pub type Nicknames { by_line: Map<Text, Text> = Map() }
pub Nicknames is Json

pub fn Nicknames.new() -> Nicknames { Nicknames {} }

// What to call the line that hatched with that name.
pub fn Nicknames.shown(self, line: Str) -> Text { @by_line.get(line) else line }

pub fn Nicknames.give(edit self, line: Str, typed: Str) {
  spec wanted = unicode.trim(typed)
  claim succeeds == (wanted != "" and unicode.grapheme_count(wanted) <= 16)
  claim if succeeds { @shown(line) == wanted }
  claim if fails or wanted == (old self).shown(line) { identical(self, old self) }
  claim every other: Text { other == line or @shown(other) == (old self).shown(other) }

  if name_refusal(typed) is some(reason) { fail reason }
  name = unicode.trim(typed)
  if name != @shown(line) { @by_line[line] = name }
}

test "each name sorts after the one that was given before it" {
  count = each(0..250)
  expect hatching_order(line_name(count)) < hatching_order(line_name(count + 1))
}
