import json
import ./game { Game }
import ./moves { hatch_from, pass_days }
import ./names { line_name }
import ./players { come_back, played }
import ./saves { older_save }

fn names(game: Game) -> List<Text> { game.entries().map(entry => entry.name) }

test "the book lists the shelf in order, and then the rest, newest first" {
  var game = Game(4)
  expect names(game) == []
  for column in [2, 9] { game.take_core(column) }
  for _ in 0..5 { hatch_from(edit game, 5) }
  for slot in [2, 0, 3] { game.empty_jar(slot) }
  hatch_from(edit game, 1)
  expect names(game) == ["Flora", "Berta", "Edda", "Dido", "Clara", "Agnes"]
}

test "an entry has the scores that were tested and no others, and outlasts her jar" {
  var game = played(4, :watch, 1)
  game.take_core(2)
  heat = game.fountain.mud.eggs[game.fountain.mud.cored_from(1)[0]].genes.from_mother.heat
  hatch_from(edit game, 1)
  pass_days(edit game, 8)
  game.run_test(0, :heat)
  agnes = Entry { name: "Agnes", source: :dug_up(1540), is_purebred: true, scores: Scores { heat } }
  expect game.entries() == [agnes]
  for _ in 0..2 { game.empty_jar(0) }
  expect json.decode<Game>(json.encode(game)).entries() == [agnes]
}

test "a later era has every line that was ever hatched" {
  var game = played(2, :breed, 360)
  before = game.entries()
  game.begin_next_era()
  expect game.entries().size == game.lines_hatched > 5
  expect names(game) == List.filled_by(game.lines_hatched, i => line_name(i)).reversed()
  expect before.all(entry => game.entries().has(entry))
}

test "an egg from a quiet layer is purebred, and one from the player's own isn't" {
  var game = come_back(0, :watch)
  for layer in [5, 6, 12] { hatch_from(edit game, layer) }
  expect game.entries().map(entry => entry.is_purebred) == [true, false, true]
}

test "an older save starts its book with the lines in its jars" {
  game = played(2, :breed, 272)
  var opened = json.decode<Game>(older_save(game))
  expect opened.entries() == game.entries()[..1] and names(opened) == ["Ines"]
  opened.empty_jar(1)
  expect opened.entries() == game.entries()[..1]
}
