// The sky, the cloister and the fountain's stonework.
import browser
import math { pi }
import ../rules/game { Game }
import ../rules/mud { Mud }
import ../rules/seasons { days_in_year, hard_level }
import ./layout { basin, height, middle, width }
import ./pen { Color, Pen, fill_circle, fill_oval, glow, noise, rgb, shade, stroke_line }
import ./strata { draw_strata }

data Light { sky: Color, horizon: Color, leaves: Color }

// The light at even steps through the year, from early spring to winter.
const lights = [
  Light { sky: rgb(0x35618a), horizon: rgb(0xf3d3b5), leaves: rgb(0x6d9a5b) },
  Light { sky: rgb(0x3f83b0), horizon: rgb(0xd8ecdc), leaves: rgb(0x4f8a4c) },
  Light { sky: rgb(0x3a86bd), horizon: rgb(0xf6ebc4), leaves: rgb(0x3c7243) },
  Light { sky: rgb(0x4d6c96), horizon: rgb(0xf5c78c), leaves: rgb(0xb0803a) },
  Light { sky: rgb(0x1d2945), horizon: rgb(0x93a3c0), leaves: rgb(0xb9c6d6) },
]

const stone = rgb(0xb7a78d)
const shadow = rgb(0x1b2430)

// Draws everything that doesn't move.
pub fn draw_courtyard(pen: Pen, game: Game) {
  edges = layout.layer_edges(game)
  heat = F64(game.threats_today().heat) / F64(hard_level)
  light = light_on(game.day, heat)
  draw_sky(pen, light, heat)
  draw_trees(pen, light)
  draw_cloister(pen, light)
  draw_far_wall(pen)
  draw_pillar(pen)
  draw_strata(pen, game.fountain.mud, edges)
  draw_walls(pen)
  carve_years(pen, game.fountain.mud, edges)
}

fn light_on(day: Int, heat: F64) -> Light {
  days_in_step = days_in_year / (lights.size - 1)
  from = lights[day / days_in_step]
  to = lights[day.ceil_div(days_in_step)]
  share = F64(day % days_in_step) / F64(days_in_step)
  Light {
    sky: from.sky.toward(to.sky, share).toward(rgb(0xd9793f), heat * 0.8),
    horizon: from.horizon.toward(to.horizon, share).toward(rgb(0xffe2a0), heat),
    leaves: from.leaves.toward(to.leaves, share).toward(rgb(0x8f8438), heat * 0.7),
  }
}

fn draw_sky(pen: Pen, light: Light, heat: F64) {
  shade(pen, -20.0, light.sky.css(), 130.0, light.horizon.css())
  pen.fill_rect(0, 0, width, height)
  glow(pen, 720.0, 46.0, 110.0 + 130.0 * heat, rgb(0xfff3cf), 0.55)
  pen.fill_style = "#fff8e2"
  fill_circle(pen, 720.0, 46.0, 17.0 + 11.0 * heat)
}

fn draw_trees(pen: Pen, light: Light) {
  for i in 0..46 {
    pen.fill_style = light.leaves.toward(light.horizon, 0.2 + 0.3 * noise(i, 3)).css()
    fill_circle(pen, F64(i) * 21.5, 108.0 - 20.0 * noise(i, 1), 14.0 + 14.0 * noise(i, 2))
  }

  pen.fill_style = light.leaves.toward(shadow, 0.5).css()
  for (x, tall) in [(96.0, 74.0), (128.0, 56.0), (292.0, 52.0), (822.0, 60.0), (858.0, 80.0)] {
    fill_oval(pen, x, 110.0, tall / 5.5, tall)
  }
}

fn draw_cloister(pen: Pen, light: Light) {
  wall = stone.toward(shadow, 0.4).toward(light.sky, 0.3)
  pen.fill_style = wall.css()
  pen.fill_rect(0, 108, width, 90)
  pen.fill_style = rgb(0xa65f45).toward(light.sky, 0.3).css()
  pen.fill_rect(0, 101, width, 9)
  shade(pen, 120.0, wall.toward(shadow, 0.65).css(), 190.0, wall.toward(shadow, 0.3).css())
  for arch in 0..20 {
    x = 24.0 + F64(arch) * 48.0
    pen.begin_path()
    pen.arc(x, 137, 16, pi, 0)
    pen.line_to(x + 16.0, 198)
    pen.line_to(x - 16.0, 198)
    pen.fill()
  }
}

fn draw_far_wall(pen: Pen) {
  shade(pen, basin.top, "#8c806c", 500.0, "#3a3631")
  pen.fill_rect(basin.left, basin.top, basin.width(), basin.height())
  draw_joints(pen, basin.left, basin.right, basin.top + 9.0)
  pen.fill_style = stone.css()
  pen.fill_rect(basin.left, basin.top, basin.width(), 9)
}

fn draw_joints(pen: Pen, left: F64, right: F64, top: F64) {
  pen.stroke_style = "#00000020"
  pen.line_width = 1.5
  for course in 0..11 {
    y = top + F64(course) * 44.0
    stroke_line(pen, left, y, right, y)
    var x = left + 52.0 + F64(course % 2) * 52.0
    while x < right - 20.0 {
      stroke_line(pen, x, y, x, y + 44.0)
      x += 104.0
    }
  }
}

// A turned pillar with two bowls. Each pair is a height and the radius there.
const pillar_profile = [
  (26.0, 2.0), (33.0, 8.0), (41.0, 9.0), (48.0, 4.0), (60.0, 6.0), (60.0, 42.0), (65.0, 42.0),
  (72.0, 33.0), (78.0, 18.0), (82.0, 8.0), (92.0, 8.0), (102.0, 14.0), (112.0, 9.0), (116.0, 10.0),
  (116.0, 98.0), (123.0, 98.0), (133.0, 84.0), (142.0, 58.0), (149.0, 22.0), (158.0, 15.0),
  (166.0, 24.0), (174.0, 17.0), (215.0, 27.0), (260.0, 30.0), (310.0, 19.0), (322.0, 30.0),
  (334.0, 24.0), (334.0, 40.0), (644.0, 40.0),
]

fn draw_pillar(pen: Pen) {
  pen.begin_path()
  for (y, radius) in pillar_profile { pen.line_to(middle + radius, y) }
  for (y, radius) in pillar_profile.reversed() { pen.line_to(middle - radius, y) }
  sunlight = pen.create_linear_gradient(middle - 70.0, 0, middle + 30.0, 0)
  sunlight.add_color_stop(0, "#a8987f")
  sunlight.add_color_stop(1, "#f7ecd4")
  pen.fill_style = sunlight
  pen.fill()
  shade(pen, 125.0, shadow.css(0.0), 400.0, shadow.css(0.8))
  pen.fill()

  pen.stroke_style = "#00000030"
  stroke_line(pen, middle - 41.0, 65.0, middle + 41.0, 65.0)
  stroke_line(pen, middle - 97.0, 123.0, middle + 97.0, 123.0)
}

fn draw_walls(pen: Pen) {
  shade(pen, basin.top, "#a79880", height, "#574d42")
  pen.fill_rect(0, basin.bottom, width, height - basin.bottom)
  for left in [0.0, basin.right] {
    shade(pen, basin.top, "#a79880", height, "#574d42")
    pen.fill_rect(left, basin.top, basin.left, basin.height() + 1.0)
    pen.fill_style = "#d5c7ab"
    pen.begin_path()
    pen.round_rect(left - 8.0, basin.top - 14.0, basin.left + 16.0, 20, 7)
    pen.fill()
  }

  draw_joints(pen, basin.right, width, basin.top + 6.0)
}

// Each layer's year is cut into the wall beside it, if there's room.
fn carve_years(pen: Pen, mud: Mud, edges: [F64]) {
  pen.text_align = :right
  pen.text_baseline = :middle
  pen.fill_style = "#fff4dc"
  for i, layer in mud.layers {
    depth = edges[i] - edges[i + 1]
    if depth < 11.0 { continue }
    pen.font = "{min(depth, 16.0)}px Georgia, serif"
    pen.fill_text("{layer.year}", basin.left - 12.0, edges[i] - depth / 2.0 + 2.0)
  }
}
