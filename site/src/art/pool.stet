// The fountain's water and all that moves in it.
import browser
import ../rules/game { Game }
import ../rules/seasons { hard_level }
import ../rules/water { most_food }
import ./layout { basin, middle, water_line }
import ./pen { Box, Frame, Pen, blend, fill_oval, rgb, shade }
import ./school { School }
import ./strata { egg_x, trace_edge }
import ./weather

const seconds_to_sink = 2.0

// A resting egg on its way down. `progress` runs from 0 to 1.
data SinkingEgg { x: F64, progress: F64 = 0.0 }

// The game changes once a day, and these follow it smoothly. Each runs from 0 to about 1.
data Conditions { depth: F64, algae: F64, heat: F64, fish: F64, salt: F64, ice: F64 }
Conditions is vector

pub type Pool {
  now: Conditions,
  eggs_seen: Size,
  sinking: List<SinkingEgg> = [],
  school: School = School(24.0),
}

pub fn Pool.new(game: Game) -> Pool {
  Pool { now: conditions_of(game), eggs_seen: game.fountain.mud.eggs.size }
}

fn conditions_of(game: Game) -> Conditions {
  threats = game.threats_today()
  Conditions {
    depth: if game.phase() == :dry { 0.0 } else { 1.0 },
    algae: F64(game.fountain.water.food) / F64(most_food),
    heat: F64(threats.heat) / F64(hard_level),
    fish: F64(threats.fish) / F64(hard_level),
    salt: F64(threats.salt) / F64(hard_level),
    ice: if game.season() == :winter { 1.0 } else { 0.0 },
  }
}

pub fn Pool.paint(edit self, pen: Pen, game: Game, frame: Frame) {
  if game.phase() == :dry { self = Pool(game) }
  @now += (conditions_of(game) - @now) * min(frame.elapsed * 1.6, 1.0)
  if @now.depth == 0.0 { return }

  floor = layout.layer_edges(game).last() else basin.bottom
  water = Box { ..basin, top: blend(floor, water_line, @now.depth), bottom: floor }
  @follow(game, water, frame.elapsed)

  weather.draw_jets(pen, water.top, 1.0 - @now.ice, frame.time)
  pen.save()
  trace_water(pen, water, 1.0 - @now.ice, frame.time)
  @fill_water(pen, water)
  pen.clip()
  weather.draw_sunbeams(pen, water, 1.0 - @now.ice, frame.time)
  weather.draw_specks(pen, water, "#b9e36a88", @now.algae * 260.0, frame.time)
  weather.draw_specks(pen, water, "#ffffffcc", @now.salt * 120.0, -frame.time - 900.0)
  weather.draw_fishes(pen, water, @now.fish, frame.time)
  @school.draw(pen, game.fountain.water, game.home_year(), genes => genes.tolerance())
  @draw_sinking_eggs(pen, water)
  pen.restore()
  weather.draw_winter(pen, water, @now.ice, frame.time)
}

fn Pool.follow(edit self, game: Game, water: Box, seconds: F64) {
  bottom = water.bottom - 14.0
  bounds = Box {
    left: water.left + 18.0,
    top: min(water.top + 22.0, bottom),
    right: water.right - 18.0,
    bottom,
  }

  @school.follow(game.fountain.water, bounds, seconds)

  eggs = game.fountain.mud.eggs
  for id in @eggs_seen..eggs.size { @sinking.push(SinkingEgg { x: egg_x(id, eggs[id]) }) }
  @eggs_seen = eggs.size
  for edit egg in @sinking { egg.progress += seconds / seconds_to_sink }
  @sinking.retain(egg => egg.progress < 1.0)
}

fn trace_water(pen: Pen, water: Box, liveliness: F64, time: F64) {
  pen.begin_path()
  trace_edge(pen, water.bottom)
  for step in reverse 0..=80 {
    x = blend(water.left, water.right, F64(step) / 80.0)
    from_splash = ((x - middle).abs() - 130.0).abs()
    wave = (from_splash / 11.0 - time * 4.0).sin() * 2.4 / (1.0 + from_splash / 160.0)
    pen.line_to(x, water.top + wave * liveliness)
  }
}

// Water that nobody grazes turns green.
fn Pool.fill_water(self, pen: Pen, water: Box) {
  color = rgb(0x14708a)
    .toward(rgb(0x4c8a26), @now.algae * @now.algae * 0.85)
    .toward(rgb(0xa8622a), @now.heat * 0.4)
    .toward(rgb(0x6f93c4), @now.salt * 0.4)
    .toward(rgb(0x2b4468), @now.ice * 0.8)
  shade(pen, water.top, color.css(0.86), water.bottom, color.toward(rgb(0x03131c), 0.72).css(0.92))
  pen.fill()
  shade(pen, water.top, "#e4fbffcc", water.top + 8.0, "#e4fbff00")
  pen.fill()
}

fn Pool.draw_sinking_eggs(self, pen: Pen, water: Box) {
  for egg in @sinking {
    sway = (egg.progress * 9.0).sin()
    y = blend(water.bottom - 130.0, water.bottom + 4.0, egg.progress)
    pen.fill_style = rgb(0xffdf9e).css(min(egg.progress * 5.0, 1.0))
    fill_oval(pen, egg.x + sway * 5.0, y, 3.6, 2.4, turn: sway)
  }
}
