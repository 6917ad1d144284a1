// The lines' names, which are given out in turn, and begin again with a number once they run out.

const names: List<Text> = [
  "Agnes", "Berta", "Clara", "Dido", "Edda", "Flora", "Greta", "Hilda", "Ines", "Juno", "Kira",
  "Lotte", "Mabel", "Nell", "Orla", "Pia", "Rosa", "Sabine", "Thea", "Una", "Vera", "Wilma",
]

pub fn line_name(lines_before: Size) -> Text {
  name = names[lines_before % names.size]
  round = lines_before / names.size + 1
  if round == 1 { name } else { "{name} {round}" }
}

// Sorts lines as they hatched. Their names are all that a save has to tell that by.
pub fn hatching_order(name: Str) -> (Int, Int) {
  (word, round) = name.cut(' ')
  (round?.to_int() else 1, names.find_where(it => it == word) else names.size)
}

test "each name sorts after the one that was given before it" {
  count = each(0..250)
  expect hatching_order(line_name(count)) < hatching_order(line_name(count + 1))
}
