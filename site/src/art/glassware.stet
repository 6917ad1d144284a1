// The jars on the bench, and the view through the lens.
import browser
import ../rules/genes { Levels, Year }
import ../rules/jar { Jar }
import ../rules/water { most_food }
import ./flea { draw_large_flea }
import ./pen { Box, Frame, Pen, fill_circle, fill_oval, glow, noise, rgb, shade, stroke_line }
import ./school { School, look_of }
import ./weather { draw_specks }

pub const jar_width = 80.0
pub const lens_width = 170.0
const jar_water = Box { left: 7.0, top: 27.0, right: 73.0, bottom: 92.0 }
const swimming_room = Box { left: 16.0, top: 37.0, right: 64.0, bottom: 81.0 }

pub fn draw_empty_jar(pen: Pen) {
  trace_jar(pen)
  pen.fill_style = "#dcecf20c"
  pen.fill()
  pen.stroke_style = "#dcecf288"
  pen.line_width = 1.5
  pen.stroke()
  pen.line_width = 3.5
  stroke_line(pen, 17.0, 5.0, 63.0, 5.0)
  pen.stroke_style = "#ffffff2a"
  stroke_line(pen, 13.0, 34.0, 13.0, 72.0)
}

pub fn draw_jar(pen: Pen, jar: Jar, edit school: School, home_year: Year, frame: Frame) {
  algae = F64(jar.water.food) / F64(most_food)
  color = rgb(0x1a6a84).toward(rgb(0x2f7a4c), algae)
  pen.save()
  trace_jar(pen)
  pen.clip()
  shade(pen, jar_water.top, color.css(), jar_water.bottom, color.toward(rgb(0x03131c), 0.65).css())
  pen.fill_rect(0, jar_water.top, jar_width, jar_water.height())
  draw_specks(pen, jar_water, "#b9e36a66", algae * 24.0, frame.time * 4.0)
  school.follow(jar.water, swimming_room, frame.elapsed)
  school.draw(pen, jar.water, home_year, _ => seen_in(jar))
  pen.fill_style = "#ffdf9e"
  for egg in 0..jar.eggs.size {
    fill_oval(pen, 28.0 + 12.0 * F64(egg), 87.5, 3.8, 2.6, turn: 0.3)
  }

  pen.restore()
  draw_empty_jar(pen)
}

fn trace_jar(pen: Pen) {
  pen.begin_path()
  pen.move_to(19, 5)
  pen.bezier_curve_to(21, 18, 7, 14, 7, 30)
  pen.arc_to(7, 92, 40, 92, 10)
  pen.arc_to(73, 92, 73, 30, 10)
  pen.line_to(73, 30)
  pen.bezier_curve_to(73, 14, 59, 18, 61, 5)
}

// A tolerance only shows in a flea's body once a test has called it out.
fn seen_in(jar: Jar) -> Levels {
  Levels {
    heat: jar.known(:heat) else 0,
    fish: jar.known(:fish) else 0,
    salt: jar.known(:salt) else 0,
  }
}

// Shows the jar's oldest flea, or a sleeping egg if there's no jar.
pub fn draw_lens(pen: Pen, jar: Jar?, home_year: Year, time: F64) {
  center = lens_width / 2.0
  pen.fill_style = "#04090d"
  pen.fill_rect(0, 0, lens_width, lens_width)
  glow(pen, center, center, center * 1.15, rgb(0x17556a), 0.9)
  draw_specks(
    pen,
    Box { left: 0.0, top: 0.0, right: lens_width, bottom: lens_width },
    "#b9e36a33",
    26.0,
    time * 5.0,
  )
  pen.translate(center, center + 2.0 * (time * 4.4).sin())
  some(line) = jar else return draw_sleeping_egg(pen, time)
  flea = line.water.fleas.first() else return
  scale = min(0.75 + F64(flea.age) * 0.1, 1.08) * (1.0 - F64(seen_in(line).fish) * 0.008)
  pen.scale(scale, scale)
  pen.rotate(0.2)
  pen.translate(-5, 0)
  draw_large_flea(pen, look_of(flea, line.water, home_year, seen_in(line)), time)
}

// A resting egg lies in a saddle-shaped case, which was once part of its mother's shell.
fn draw_sleeping_egg(pen: Pen, time: F64) {
  pen.rotate(-0.35)
  pen.begin_path()
  pen.move_to(-62, -24)
  pen.quadratic_curve_to(0, -36, 46, -26)
  pen.bezier_curve_to(58, 44, -46, 52, -46, -22)
  pen.close_path()
  shade(pen, -30.0, "#24150c", 40.0, "#7a5430")
  pen.fill()
  pen.stroke_style = "#d9b071"
  pen.line_width = 1.2
  pen.stroke()
  pen.fill_style = "#f2d49a30"
  for pit in 0..130 {
    (angle, reach) = (noise(pit, 1) * 3.14, noise(pit, 2).sqrt())
    fill_circle(pen, angle.cos() * reach * 42.0, angle.sin() * reach * 50.0 - 24.0, 0.9)
  }

  glow(pen, 0.0, -2.0, 34.0, rgb(0xffc866), 0.5 + 0.2 * (time * 1.3).sin())
  pen.fill_style = "#ffdf9e"
  fill_oval(pen, 0.0, -2.0, 16.0, 11.0)
}
