// Spray, light, fish and snow. These keep no state, and are worked out from the time alone.
import browser
import ./layout { middle, width }
import ./pen { Box, Pen, blend, fill_circle, fill_oval, noise, shade }

pub fn draw_jets(pen: Pen, surface: F64, flow: F64, time: F64) {
  pen.global_alpha = flow
  for side in [-1.0, 1.0] {
    draw_jet(pen, middle, 27.0, side * 36.0, 60.0, -62.0, time)
    draw_jet(pen, middle + side * 42.0, 60.0, side * 28.0, 116.0, -8.0, time)
    draw_jet(pen, middle + side * 97.0, 116.0, side * 34.0, surface, -6.0, time)
  }

  pen.global_alpha = 1.0
}

// An arc of water that starts at `x` and `y`, and lands `reach` to one side. It sets off upward if
// `launch` is below zero.
fn draw_jet(pen: Pen, x: F64, y: F64, reach: F64, lands_at: F64, launch: F64, time: F64) {
  pen.begin_path()
  pen.move_to(x, y)
  pen.quadratic_curve_to(x + reach / 2.0, y + launch / 2.0, x + reach, lands_at)
  pen.stroke_style = "#dff6ff70"
  pen.line_width = 3.5
  pen.stroke()
  pen.fill_style = "#f4fdffdd"
  for drop in 0..14 {
    along = (noise(drop, 1) + time * 1.1).floor_mod(1.0)
    fall = launch * along + (lands_at - y - launch) * along * along
    fill_circle(pen, x + reach * along * (0.88 + 0.24 * noise(drop, 2)), y + fall, 1.3)
  }
}

pub fn draw_sunbeams(pen: Pen, water: Box, brightness: F64, time: F64) {
  pen.global_alpha = brightness
  shade(pen, water.top, "#fffbe022", water.bottom, "#fffbe000")
  for beam in 0..7 {
    x = water.left + 70.0 + F64(beam) * 125.0 + 22.0 * (time * 0.3 + F64(beam) * 2.0).sin()
    breadth = 16.0 + 40.0 * noise(beam, 1)
    pen.begin_path()
    pen.move_to(x, water.top)
    pen.line_to(x + breadth, water.top)
    pen.line_to(x + breadth * 1.8 - 110.0, water.bottom)
    pen.line_to(x - 110.0, water.bottom)
    pen.fill()
  }

  pen.global_alpha = 1.0
}

pub fn draw_specks(pen: Pen, water: Box, color: Str, count: F64, time: F64) {
  pen.fill_style = color
  for speck in 0..count.to_int_clamped(0, 400) {
    across = (noise(speck, 1) + time * 0.008 * (noise(speck, 3) - 0.5)).floor_mod(1.0)
    down = (noise(speck, 2) + time * 0.012 * noise(speck, 4)).floor_mod(1.0)
    pen.fill_rect(
      blend(water.left, water.right, across),
      blend(water.top, water.bottom, down),
      1.8,
      1.8,
    )
  }
}

// The fish come one by one as `share` rises to 1.
pub fn draw_fishes(pen: Pen, water: Box, share: F64, time: F64) {
  for fish in 0..4 {
    presence = (share * 4.0 - F64(fish)).clamp(0.0, 1.0)
    if presence < 0.02 { continue }
    lap = time * (0.2 + 0.04 * F64(fish)) + F64(fish) * 2.1
    depth = 0.2 + 0.19 * F64(fish) + 0.05 * (lap * 2.3).sin()
    pen.save()
    pen.global_alpha = presence
    pen.translate(middle + lap.sin() * 340.0, blend(water.top, water.bottom, depth))

    // A fish looks narrower as it turns round.
    pen.scale((lap.cos() * 5.0).clamp(-1.0, 1.0), 1)
    draw_fish(pen, (time * 5.0 + F64(fish)).sin())
    pen.restore()
  }
}

fn draw_fish(pen: Pen, wag: F64) {
  pen.fill_style = "#5d3323"
  fill_oval(pen, -54.0, -8.0 + wag * 3.0, 19.0, 6.0, turn: 0.65)
  fill_oval(pen, -54.0, 8.0 + wag * 3.0, 19.0, 6.0, turn: -0.65)
  fill_oval(pen, -4.0, -18.0, 20.0, 7.0, turn: -0.1)
  shade(pen, -20.0, "#2c2f1c", 20.0, "#86773f")
  pen.begin_path()
  pen.move_to(52, 2)
  pen.bezier_curve_to(32, -30, -16, -22, -46, wag * 3.0 - 4.0)
  pen.line_to(-46, wag * 3.0 + 4.0)
  pen.bezier_curve_to(-12, 22, 34, 26, 52, 2)
  pen.fill()
  pen.fill_style = "#5d3323"
  fill_oval(pen, 15.0, 11.0, 10.0, 4.0, turn: -0.6 + wag * 0.25)
  pen.fill_style = "#d8cc9c"
  fill_circle(pen, 37.0, -3.0, 4.0)
  pen.fill_style = "#10140f"
  fill_circle(pen, 38.0, -3.0, 2.4)
}

pub fn draw_winter(pen: Pen, water: Box, cold: F64, time: F64) {
  if cold < 0.02 { return }
  pen.global_alpha = cold
  shade(pen, water.top, "#f2f8ffee", water.top + 26.0, "#bcd6f044")
  pen.fill_rect(water.left, water.top - 3.0, water.width(), 26.0 * cold)
  pen.fill_style = "#ffffffd0"
  for flake in 0..110 {
    x = noise(flake, 1) * width + 9.0 * (time + F64(flake)).sin()
    y = (noise(flake, 2) + time * (0.07 + 0.08 * noise(flake, 3))).floor_mod(1.0) * water.top
    fill_circle(pen, x, y, 0.9 + 1.3 * noise(flake, 3))
  }

  pen.global_alpha = 1.0
}
