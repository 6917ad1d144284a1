// A water flea, seen from the side. She faces right, and is about 100 units tall around the origin.
import browser
import ../rules/genes { Kin, Levels }
import ../rules/water { Brood }
import ./pen { Color, Pen, fill_circle, fill_oval, glow, rgb, stroke_line }

pub table kin_color(kin: Kin) -> Color {
  :descendant => rgb(0xa5ecf0)
  :mixed      => rgb(0xf9a8d4)
  :ancestor   => rgb(0xffcf70)
}

// Her tolerances show as they do in real fleas: red blood for heat, a helmet and a long spine for
// fish, and a bright gland for salt. `fullness` is how near her brood is to being laid, from 0
// to 1.
pub data Look { color: Color, shown: Levels, brood: Brood, fullness: F64 }

// `stroke` is how far through a beat of her antennae she is, from 0 to 1.
pub fn draw_small_flea(pen: Pen, look: Look, stroke: F64) {
  trace_shell(pen, look.shown)
  pen.fill_style = look.color.css(0.3)
  pen.fill()
  trace_arm(pen, swing(stroke))
  pen.stroke_style = look.color.css(0.9)
  pen.line_width = 3.6
  pen.stroke()
  if look.shown.heat > 4 {
    pen.fill_style = "#ff5a3c99"
    fill_oval(pen, 4.0, 10.0, 14.0, 24.0)
  }

  draw_gut(pen)
  draw_brood(pen, look)
  pen.fill_style = "#0a1014"
  fill_circle(pen, 15.0, -37.0, 7.5)
}

// The same animal under the lens, where her heart and her legs can be seen to beat.
pub fn draw_large_flea(pen: Pen, look: Look, time: F64) {
  stroke = (time * 0.7).floor_mod(1.0)
  draw_antenna(pen, swing(stroke) - 0.55, look.color.css(0.35))
  draw_shell(pen, look)
  glow(pen, 2.0, 8.0, 34.0, rgb(0xff4a30), F64(look.shown.heat) * 0.085)
  draw_legs(pen, look.color, time)
  draw_gut(pen)
  draw_brood(pen, look)
  draw_organs(pen, look, time)
  draw_antenna(pen, swing(stroke), look.color.css(0.85))
}

// The antennae snap down, and are then raised slowly.
fn swing(stroke: F64) -> F64 {
  if stroke < 0.2 { stroke * 5.0 } else { (1.0 - stroke) / 0.8 }
}

// The path is left open, so that more can be stroked with it.
fn trace_shell(pen: Pen, shown: Levels) {
  armor = F64(shown.fish)
  crest = -52.0 - armor * 2.4
  pen.begin_path()
  pen.move_to(29, -19)
  pen.bezier_curve_to(30, -36, 24.0 - armor * 1.2, -52, 6.0 - armor * 0.6, crest)
  pen.bezier_curve_to(-8, -52, -18, -42, -22, -27)
  pen.bezier_curve_to(-42, -8, -42, 26, -18, 46)
  pen.line_to(-22.0 - armor * 1.1, 57.0 + armor * 2.6)
  pen.line_to(-12, 48)
  pen.bezier_curve_to(14, 54, 35, 30, 31, 4)
  pen.bezier_curve_to(30, -8, 22, -17, 13, -21)
  pen.quadratic_curve_to(22, -24, 29, -19)
}

fn draw_shell(pen: Pen, look: Look) {
  trace_shell(pen, look.shown)
  glass = pen.create_radial_gradient(0, 4, 8, 0, 4, 56)
  glass.add_color_stop(0, look.color.css(0.08))
  glass.add_color_stop(1, look.color.css(0.36))
  pen.fill_style = glass
  pen.fill()
  pen.stroke_style = look.color.css(0.95)
  pen.line_width = 1.1
  pen.stroke()

  // The shell is etched with a fine net.
  pen.save()
  pen.clip()
  pen.stroke_style = look.color.css(0.1)
  pen.line_width = 0.4
  for line in -16..14 {
    x = F64(line) * 6.0
    stroke_line(pen, x, -18.0, x + 60.0, 56.0)
    stroke_line(pen, x + 60.0, -18.0, x, 56.0)
  }

  pen.restore()
}

fn trace_arm(pen: Pen, swing: F64) {
  angle = -0.9 + swing * 1.1
  (x, y) = (4.0 + angle.cos() * 32.0, -22.0 + angle.sin() * 32.0)
  pen.move_to(4, -22)
  pen.line_to(x, y)
  for fork in [-0.45, 0.35] {
    pen.move_to(x, y)
    pen.line_to(x + (angle + fork).cos() * 26.0, y + (angle + fork).sin() * 26.0)
  }
}

fn draw_antenna(pen: Pen, swing: F64, color: Str) {
  pen.save()
  pen.translate(2, -20)
  pen.rotate(-0.45 + swing * 0.75)
  pen.stroke_style = color
  pen.line_width = 2.8
  stroke_line(pen, 0.0, 0.0, 32.0, 0.0)
  for fork in [-11.0, 9.0] {
    pen.line_width = 1.5
    stroke_line(pen, 32.0, 0.0, 54.0, fork)
    pen.line_width = 0.45
    for (along, spread) in [(0.4, 14.0), (0.7, 11.0), (1.0, 8.0), (1.0, 0.0), (1.0, -7.0)] {
      (x, y) = (32.0 + 22.0 * along, fork * along)
      stroke_line(pen, x, y, x + 15.0, y + fork * 0.5 + spread)
    }
  }

  pen.restore()
}

fn draw_legs(pen: Pen, color: Color, time: F64) {
  pen.stroke_style = color.css(0.5)
  for leg in 0..5 {
    y = -9.0 + F64(leg) * 7.5
    tip = y + 7.0 + 3.5 * (time * 11.0 - F64(leg) * 0.9).sin()
    pen.line_width = 1.8
    stroke_line(pen, 1.0, y, 15.0, tip)
    pen.line_width = 0.45
    for hair in 0..4 {
      stroke_line(pen, 15.0, tip, 24.0, tip - 2.0 + F64(hair) * 2.4)
    }
  }
}

// It's green with the algae that she has eaten.
fn draw_gut(pen: Pen) {
  pen.begin_path()
  pen.move_to(10, -22)
  pen.bezier_curve_to(6, -40, -8, -38, -7, -18)
  pen.bezier_curve_to(-7, 4, -14, 30, 2, 39)
  pen.quadratic_curve_to(12, 42, 16, 35)
  pen.stroke_style = "#9cc24ecc"
  pen.line_width = 4.5
  pen.stroke()
}

fn draw_brood(pen: Pen, look: Look) {
  if look.fullness <= 0.0 { return }
  size = 0.55 + 0.45 * look.fullness
  match look.brood {
    :clones => {
      pen.fill_style = "#d9f2b4bb"
      fill_circle(pen, -23.0, 3.0, 7.5 * size)
      fill_circle(pen, -22.0, 18.0, 7.5 * size)
    }
    :resting_eggs => {
      pen.fill_style = "#24150cee"
      fill_oval(pen, -23.0, 10.0, 12.0 * size, 22.0 * size)
      pen.fill_style = "#ffdf9e"
      fill_oval(pen, -23.0, 10.0, 4.5 * size, 8.0 * size)
    }
  }
}

fn draw_organs(pen: Pen, look: Look, time: F64) {
  beat = 1.0 + 0.22 * (time * 15.0).sin()
  pen.fill_style = "#ff9c8c99"
  fill_oval(pen, -17.0, -19.0, 3.6 * beat, 5.2 * beat, turn: 0.5)
  glow(
    pen,
    -9.0,
    -38.0,
    2.0 + F64(look.shown.salt) * 1.7,
    rgb(0xdcebff),
    F64(look.shown.salt) / 9.0,
  )

  // Her one eye is ringed with lenses, and never stops trembling.
  pen.fill_style = "#e8fbff99"
  for lens in 0..9 {
    angle = F64(lens) * 0.698 + 0.15 * (time * 6.0).sin()
    fill_circle(pen, 16.0 + angle.cos() * 5.6, -37.0 + angle.sin() * 5.6, 1.9)
  }

  pen.fill_style = "#05080a"
  fill_circle(pen, 16.0, -37.0, 5.4)
}
