// Ways into the page that its tests share.
import test_tabs { BrowserTab, open_tab }

// The frames are few, so that a test can wait out a whole year.
pub fn open_page() -> BrowserTab {
  tab = open_tab("/")
  tab.set_frame_rate(1)
  tab
}
