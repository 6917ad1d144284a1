import test_tabs { css }
import ../visits { open_page }

with test_tabs

test "the help tells of weak layers, the stud book, the chances and renaming" {
  tab = open_page()
  tab.click("How to play")
  for words in [
    "the clue says so if few of those eggs can bear its summer",
    "her stronger and weaker copy",
    "release still needs a real test",
    "For each father",
    "press Rename on her jar",
  ] {
    expect tab.has_text(css("dialog.help"), words)
  }
}
