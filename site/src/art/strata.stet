// The mud in cross section, with its eggs, its relics and the holes that cores have left.
import browser
import ../rules/genes { Threat }
import ../rules/mud { Egg, Layer, Mud, Past }
import ../rules/seasons { threats_in }
import ./layout { basin, column_middle, ripple }
import ./pen { Color, Pen, blend, fill_circle, fill_oval, noise, rgb, stroke_line }

pub table threat_color(threat: Threat) -> Color {
  :heat => rgb(0xf2884b)
  :fish => rgb(0x7fb069)
  :salt => rgb(0xc9d9f2)
}

table past_color(past: Past) -> Color {
  :first_water => rgb(0x35302f)
  :hot_summers => rgb(0x84432b)
  :carp        => rgb(0x3f4f35)
  :flood       => rgb(0x6c7480)
  :drought     => rgb(0x8a693c)
  :quiet       => rgb(0x4a382b)
  :yours       => rgb(0x2b241e)
}

// The player's own layers are stained by their summers.
pub fn layer_color(layer: Layer) -> Color {
  var color = past_color(layer.past)
  if layer.past != :yours { return color }
  for threat in threats_in(layer.threats) { color = color.toward(threat_color(threat), 0.22) }
  color
}

pub fn draw_strata(pen: Pen, mud: Mud, edges: [F64]) {
  for i, layer in reverse mud.layers {
    fill_down_from(pen, edges[i + 1], layer_color(layer))
    draw_grit(pen, i, edges[i + 1], edges[i])
    draw_relics(pen, layer, edges[i + 1], edges[i])
  }

  for hole in mud.holes {
    draw_hole(pen, column_middle(hole.column), edges[hole.layer_count])
  }

  for id, egg in mud.eggs {
    if egg.stage == :buried { draw_egg(pen, id, egg, edges) }
  }
}

// Continues the path along a layer's top, from left to right.
pub fn trace_edge(pen: Pen, level: F64) {
  for step in 0..=104 {
    x = blend(basin.left, basin.right, F64(step) / 104.0)
    pen.line_to(x, level + ripple(x))
  }
}

fn fill_down_from(pen: Pen, level: F64, color: Color) {
  pen.begin_path()
  trace_edge(pen, level)
  pen.stroke_style = color.toward(rgb(0xffffff), 0.22).css()
  pen.line_width = 2
  pen.stroke()
  pen.line_to(basin.right, basin.bottom)
  pen.line_to(basin.left, basin.bottom)
  pen.fill_style = color.css()
  pen.fill()
}

fn draw_grit(pen: Pen, layer: Int, top: F64, bottom: F64) {
  for i in 0..((bottom - top) * 7.0).to_int_clamped(0, 200) {
    x = blend(basin.left, basin.right, noise(i, layer))
    y = blend(top + 1.0, bottom, noise(i, layer + 500)) + ripple(x)
    pen.fill_style = if i % 3 == 0 { "#ffffff14" } else { "#00000026" }
    pen.fill_rect(x, y, 2.0 + 9.0 * noise(i, 9), 1.2)
  }
}

// Relics lie between the columns, where they can't be taken for eggs.
fn draw_relics(pen: Pen, layer: Layer, top: F64, bottom: F64) {
  for gap in 1..16 {
    if noise(gap, layer.year) < 0.4 { continue }
    x = basin.left + F64(gap) * layout.column_width
    scale = min((bottom - top) / 28.0, 1.0)
    pen.save()
    pen.translate(x, blend(top, bottom, 0.35 + 0.3 * noise(gap, layer.year + 1)) + ripple(x))
    pen.rotate(noise(gap, layer.year + 2) - 0.5)
    pen.scale(scale, scale)
    draw_relic(pen, layer.past)
    pen.restore()
  }
}

fn draw_relic(pen: Pen, past: Past) {
  pen.line_width = 1.1
  pen.stroke_style = "#f0e8d488"
  match past {
    :first_water => {
      pen.fill_style = "#8d867c66"
      pen.fill_rect(-5, -3, 10, 6)
    }
    :hot_summers => {
      pen.fill_style = "#3a1a1099"
      fill_oval(pen, 0.0, 0.0, 10.0, 2.6)
      stroke_line(pen, -12.0, 0.0, 6.0, 0.0)
    }
    :carp => draw_fish_bones(pen)
    :flood => draw_shell(pen)
    :drought => {
      pen.stroke_style = "#3d2b1488"
      stroke_line(pen, 0.0, -9.0, 2.0, 0.0)
      stroke_line(pen, 2.0, 0.0, -3.0, 8.0)
      stroke_line(pen, 2.0, 0.0, 7.0, 5.0)
    }
    :quiet => {
      pen.fill_style = "#6fa08c88"
      fill_oval(pen, 0.0, 0.0, 7.0, 2.2)
    }
    :yours => {}
  }
}

fn draw_fish_bones(pen: Pen) {
  stroke_line(pen, -12.0, 0.0, 8.0, 0.0)
  for rib in [-12.0, -4.0, 0.0, 4.0] {
    stroke_line(pen, rib, 0.0, rib - 2.5, -4.0)
    stroke_line(pen, rib, 0.0, rib - 2.5, 4.0)
  }

  pen.fill_style = "#f0e8d488"
  fill_oval(pen, 10.0, 0.0, 4.0, 3.0)
}

fn draw_shell(pen: Pen) {
  for rib in -3..=3 {
    angle = F64(rib) * 0.3
    stroke_line(pen, 0.0, 5.0, angle.sin() * 10.0, 5.0 - angle.cos() * 10.0)
  }
}

fn draw_hole(pen: Pen, x: F64, top: F64) {
  y = top + ripple(x) - 1.0
  pen.fill_style = "#0b090899"
  pen.fill_rect(x - 7.0, y, 14, basin.bottom - y)
}

pub fn egg_x(id: Int, egg: Egg) -> F64 { column_middle(egg.column) + (noise(id, 1) - 0.5) * 24.0 }

fn draw_egg(pen: Pen, id: Int, egg: Egg, edges: [F64]) {
  (top, bottom) = (edges[egg.layer + 1], edges[egg.layer])
  x = egg_x(id, egg)
  y = blend(top, bottom, 0.25 + 0.5 * noise(id, 2)) + ripple(x)
  size = ((bottom - top) / 7.0).clamp(1.6, 3.6)
  pen.fill_style = "#ffd98a24"
  fill_circle(pen, x, y, size * 2.1)
  pen.fill_style = "#ffdf9e"
  fill_oval(pen, x, y, size, size * 0.68, turn: noise(id, 3) * 3.0)
}
