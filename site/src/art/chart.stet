// The era's fleas day by day, stacked by kin.
import browser
import ../rules/census { fleas_to_win, judging_starts }
import ../rules/game { Game }
import ../rules/seasons { autumn_starts, days_in_year, summer_starts, years_in_era }
import ./flea { kin_color }
import ./pen { Pen }

// One unit across is one day.
pub const chart_width = F64(days_in_year * years_in_era)
const least_scale = 160

pub fn draw_chart(pen: Pen, game: Game) {
  // From here on, one unit up is one flea.
  height = chart_width * F64(pen.canvas.height) / F64(pen.canvas.width)
  most = max(game.censuses.map(census => census.total()).max() else 0, least_scale)
  pen.translate(0, height)
  pen.scale(1, -height / F64(most))

  pen.fill_style = "#ffffff0d"
  for year in 0..years_in_era {
    pen.fill_rect(year * days_in_year + summer_starts, 0, autumn_starts - summer_starts, most)
  }

  // Each band is painted over the foot of the one before.
  draw_band(pen, game.censuses.map(census => census.total()), kin_color(:ancestor).css())
  draw_band(pen, game.censuses.map(census => census.heirs()), kin_color(:mixed).css())
  draw_band(pen, game.censuses.map(census => Int(census.descendants)), kin_color(:descendant).css())
  for year in 0..years_in_era { draw_goal(pen, year * days_in_year) }
}

fn draw_band(pen: Pen, counts: [Int], color: Str) {
  pen.begin_path()
  pen.move_to(0, 0)
  for day, count in counts {
    // Winter empties the water between one year and the next.
    if day % days_in_year == 0 {
      pen.line_to(day, 0)
      pen.line_to(day, count)
    }

    pen.line_to(day + 1, count)
    if (day + 1) % days_in_year == 0 { pen.line_to(day + 1, 0) }
  }

  pen.line_to(counts.size, 0)
  pen.fill_style = color
  pen.fill()
}

// The bar that the fleas have to stay above, through the last week of summer.
fn draw_goal(pen: Pen, year_starts: Int) {
  (from, days) = (year_starts + judging_starts, autumn_starts - judging_starts)
  pen.fill_style = "#0d171c"
  pen.fill_rect(F64(from) - 0.5, fleas_to_win - 5, days + 1, 10)
  pen.fill_style = "#ffffff"
  pen.fill_rect(from, F64(fleas_to_win) - 2.5, days, 5)
}
