// The lines' names, which are given out in turn, and begin again with a number once they run out.
// The rules know a line by that name for good. The player can give her a nickname, which is shown
// in its place.
import json { Json }
import unicode
import ./refusal { Refusal }

pub const longest_name = 16

const names: List<Text> = [
  "Agnes", "Berta", "Clara", "Dido", "Edda", "Flora", "Greta", "Hilda", "Ines", "Juno", "Kira",
  "Lotte", "Mabel", "Nell", "Orla", "Pia", "Rosa", "Sabine", "Thea", "Una", "Vera", "Wilma",
]

pub fn line_name(lines_before: Size) -> Text {
  name = names[lines_before % names.size]
  round = lines_before / names.size + 1
  if round == 1 { name } else { "{name} {round}" }
}

// Sorts lines as they hatched. Their names are all that a save has to tell that by.
pub fn hatching_order(name: Str) -> (Int, Int) {
  (word, round) = name.cut(' ')
  (round?.to_int() else 1, names.find_where(it => it == word) else names.size)
}

// Characters are counted as a reader sees them, however many code points each one takes.
pub fn name_refusal(typed: Str) -> Refusal? {
  name = unicode.trim(typed)
  if name.is_empty() { return :blank_name }
  if unicode.grapheme_count(name) > longest_name { return :long_name }
  none
}

pub type Nicknames { by_line: Map<Text, Text> = Map() }
pub Nicknames is Json

pub fn Nicknames.new() -> Nicknames { Nicknames {} }

// What to call the line that hatched with that name.
pub fn Nicknames.shown(self, line: Str) -> Text { @by_line.get(line) else line }

// The same, to go among other words and figures.
pub fn Nicknames.in_text(self, line: Str) -> Text { set_apart(@shown(line)) }

// A name that runs from right to left would carry its neighbors along, so it's put in one of
// Unicode's invisible isolates. That isn't markup, since options and questions take only text.
fn set_apart(name: Str) -> Text {
  if not name.chars.any(can_turn_text) { return name }
  var isolate = "\u{2066}"
  for c in name.chars {
    // An isolate of her own, or the end of a paragraph, could leave ours open or close it early.
    match c {
      '\u{2066}'..='\u{2069}' => {}
      '\n' | '\r' | '\u{1c}'..='\u{1e}' | '\u{85}' | '\u{2029}' => isolate.add(" ")
      else => isolate.push_char(c)
    }
  }

  isolate + "\u{2069}"
}

// The blocks that Unicode keeps for right-to-left scripts, and then its direction controls.
table can_turn_text(c: Char) -> Bool {
  '\u{590}'..='\u{8ff}'     => true
  '\u{fb1d}'..='\u{fdff}'   => true
  '\u{fe70}'..='\u{fefe}'   => true
  '\u{10800}'..='\u{10fff}' => true
  '\u{1e800}'..='\u{1efff}' => true
  '\u{200f}'                => true
  '\u{202a}'..='\u{202e}'   => true
  '\u{2066}'..='\u{2069}'   => true
  else                      => false
}

pub fn Nicknames.give(edit self, line: Str, typed: Str) {
  spec wanted = unicode.trim(typed)
  claim succeeds == (wanted != "" and unicode.grapheme_count(wanted) <= 16)
  claim if succeeds { @shown(line) == wanted }
  claim if fails or wanted == (old self).shown(line) { identical(self, old self) }
  claim every other: Text { other == line or @shown(other) == (old self).shown(other) }

  if name_refusal(typed) is some(reason) { fail reason }
  name = unicode.trim(typed)
  if name != @shown(line) { @by_line[line] = name }
}

test "each name sorts after the one that was given before it" {
  count = each(0..250)
  expect hatching_order(line_name(count)) < hatching_order(line_name(count + 1))
}
