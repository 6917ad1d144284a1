// Ways into the page that its tests share.
import json
import test_tabs { BrowserTab, open_blank_tab, open_tab }
import ./rules/game { Game }

// The frames are few, so that a test can wait out a whole year.
pub fn open_page() -> BrowserTab {
  tab = open_tab("/")
  tab.set_frame_rate(1)
  tab
}

// Opens the page on a game that has been saved, which is paused.
pub fn open_game(game: Game) -> BrowserTab {
  tab = open_blank_tab()
  tab.store(:local, "fountain", json.encode(game))
  tab.visit("/")
  tab.set_frame_rate(1)
  tab
}
