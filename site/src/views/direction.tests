// Names that are written from right to left.
import test_tabs { BrowserTab, css }
import ../rules/families { four_lines }
import ../rules/game { Game }
import ../visits { open_game }

with test_tabs

fn looking_at_clara(game: Game) -> BrowserTab {
  tab = open_game(game)
  tab.resize(1366, 768)
  tab.click(css("[role=tab]:nth-child(3)"))
  tab.type(css(".chances select"), "2032: heat, fish and salt")
  tab
}

// The width of Dido's chance, and how far it is from the right of its box.
fn place_of_chance(tab: BrowserTab) -> (F64, F64) {
  expect tab.texts(css(".chances li:last-child b")) == ["0–50%"]
  (box, chance) = (
    tab.bounding_box(css(".chances li:last-child")),
    tab.bounding_box(css(".chances li:last-child b")),
  )
  (chance.width.round(), (box.x + box.width - chance.x - chance.width).round())
}

test "a chance is drawn in one piece, to the right of a Hebrew or Arabic name" {
  set_time_limit(120s)
  var game = four_lines()
  beside_dido = place_of_chance(looking_at_clara(game))
  game.rename("Dido", each("ليلى", "שרה"))
  expect place_of_chance(looking_at_clara(game)) == beside_dido
}
