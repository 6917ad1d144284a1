// What a save holds, and the saves that tests make up.
import codec
import json { Json }
import sha256 { sha256 }
import ./game { Game }
import ./players { Style, come_back, played }

// A Game's fields can't be set from outside, and it's proved that no move makes up an egg, a flea
// or a layer. So a test that needs one edits the save, as a player could, and opens that.
pub fn rewritten(game: Game, before: Str, after: Str) -> Game {
  save = json.encode(game)
  if not save.contains(before) { panic("the save has no such text") }
  json.decode<Game>(save.replace(before, after))
}

// The same, for a whole part of the game, such as its mud.
pub fn with_replaced<T: Json>(game: Game, before: T, after: T) -> Game {
  rewritten(game, json.encode(before), json.encode(after))
}

// A save with no stud book and no nicknames, which the page still has to open. Those are the last
// two fields, so both are cut off here.
pub fn older_save(game: Game) -> Text {
  save = json.encode(game)
  (rest, _) = save.cut_text(`,"former_lines":`)
  rest + "}"
}

// These digests change if the rules, the luck or the format of a save do.
test "a seed and its moves fix every egg, flea and census in the save" {
  (style, digest) = each(
    (Style.watch, "a537b05c545995d4"),
    (Style.release_ancestors, "bab989bb8bb00202"),
    (Style.breed, "0691da75cd2c315b"),
  )

  saves = older_save(played(0, style, 359)) + older_save(come_back(0, style))
  expect codec.hex(sha256(saves)[..8]) == digest
}
