// Ways into the page, and to its save, that its tests share.
import json
import test_tabs { BrowserTab, css, open_blank_tab, open_tab }
import ./rules/game { Game }

// The frames are few, so that a test can wait out a whole year.
pub fn open_page() -> BrowserTab {
  tab = open_tab("/")
  tab.set_frame_rate(1)
  tab
}

// Opens the page on a game that has been saved, which is paused.
pub fn open_game(game: Game) -> BrowserTab {
  tab = open_blank_tab()
  tab.store(:local, "fountain", json.encode(game))
  tab.visit("/")
  tab.set_frame_rate(1)
  tab
}

// Puts the jar of the line that's shown with that name under the lens.
pub fn look_at(tab: BrowserTab, name: Str) { tab.click(css("[role=tab]", showing: name)) }

pub fn save(tab: BrowserTab) -> Text {
  tab.stored(:local, "fountain") else panic("nothing is saved")
}

pub fn saved_game(tab: BrowserTab) -> Game { json.decode<Game>(save(tab)) }

// Saves a game as another tab would. If that isn't heard, this one goes on showing the older game.
pub fn save_elsewhere(tab: BrowserTab, game: Game, is_heard: Bool = true) {
  tab.store(:local, "fountain", json.encode(game), is_heard: is_heard)
}
