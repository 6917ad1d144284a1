// What the player is looking at: a jar, a summer, and a part of the page. None of it is saved.
import browser
import ./rules/game { Slot }
import ./session

// The jar that's under the lens.
pub var chosen: Slot = 0

// The summer that crosses are judged by. A year that was picked in another era no longer counts.
var picked_year: Int? = none

pub live judged_summer = session.game.hard_summers()
    .first_where(summer => session.game.year_of(summer) == @picked_year)
  else session.game.summer_to_breed_for()

pub fn choose(slot: Slot) { @chosen = slot }
pub fn judge_by(summer: Int) { @picked_year = session.game.year_of(summer) }

pub fn reset() {
  @chosen = 0
  @picked_year = none
}

pub fn show_cores() { Window.scroll_into_view("tray") }

pub fn show_hatchling(slot: Slot) {
  @chosen = slot
  if can_advice_cover_shelf() { Window.scroll("html", 0, 0) }
}

// On a wide screen, style.css keeps the advice in view, and the shelf scrolls up under it.
fn can_advice_cover_shelf() -> Bool {
  advice = document.query_selector(".advice") else panic("the page always shows the advice")
  window.get_computed_style(advice).get_property_value("position") == "sticky"
}
