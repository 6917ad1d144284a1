// What all the drawings share: a frame loop, colors, plain shapes and repeatable noise.
import browser
import math { tau }

pub type Pen = CanvasRenderingContext2D

pub data Box { left: F64, top: F64, right: F64, bottom: F64 }

pub fn Box.width(self) -> F64 { @right - @left }
pub fn Box.height(self) -> F64 { @bottom - @top }

// Both times are in seconds. `elapsed` is since the last frame.
pub data Frame { time: F64, elapsed: F64 }

// Paints on every frame. The drawing is `width` units wide, whatever size the canvas is shown at.
pub fn animate(canvas: HTMLCanvasElement, width: F64, paint: fn(Pen, Frame)) {
  pen = canvas.get_context("2d") else return
  var last = await Window.next_frame()
  loop {
    now = await Window.next_frame()
    _ = match_screen(canvas)
    wipe(canvas, pen, width)

    // A hidden tab gets no frames, so a long gap counts as a short one.
    paint(pen, Frame { time: now / 1000.0, elapsed: min(now - last, 100.0) / 1000.0 })
    last = now
  }
}

// Paints only when `version` gives a new answer, or the canvas has changed its size.
pub fn paint_on_change(
  canvas: HTMLCanvasElement,
  width: F64,
  version: fn() -> Int,
  paint: fn(Pen),
) {
  pen = canvas.get_context("2d") else return
  var painted: Int? = none
  loop {
    if match_screen(canvas) or painted != version() {
      painted = version()
      wipe(canvas, pen, width)
      paint(pen)
    }

    _ = await Window.next_frame()
  }
}

// Gives the canvas one pixel for each of the screen's. Returns true if that changed it.
fn match_screen(canvas: HTMLCanvasElement) -> Bool {
  ratio = min(window.device_pixel_ratio, 2.0)
  width = (F64(canvas.client_width) * ratio).to_int_clamped(1, 4096)
  height = (F64(canvas.client_height) * ratio).to_int_clamped(1, 4096)
  if canvas.width == width and canvas.height == height { return false }
  canvas.width = width
  canvas.height = height
  true
}

fn wipe(canvas: HTMLCanvasElement, pen: Pen, width: F64) {
  pen.reset_transform()
  pen.clear_rect(0, 0, canvas.width, canvas.height)
  scale = F64(canvas.width) / width
  pen.scale(scale, scale)
  pen.line_cap = :round
  pen.line_join = :round
}

pub data Color { red: F64, green: F64, blue: F64 }

pub fn rgb(hex: Int) -> Color {
  Color { red: F64(hex >> 16), green: F64((hex >> 8) & 255), blue: F64(hex & 255) }
}

pub fn Color.toward(self, other: Color, share: F64) -> Color {
  Color {
    red: blend(@red, other.red, share),
    green: blend(@green, other.green, share),
    blue: blend(@blue, other.blue, share),
  }
}

pub fn Color.css(self, opacity: F64 = 1.0) -> Text {
  "rgb({@red.round()} {@green.round()} {@blue.round()} / {opacity.round_to(3)})"
}

pub fn blend(from: F64, to: F64, share: F64) -> F64 { from + (to - from) * share }

// A number from 0 up to 1 that looks random, but is always the same for the same arguments.
pub fn noise(index: Int, salt: Int) -> F64 {
  ((F64(index) * 12.9898 + F64(salt) * 78.233).sin() * 43758.5453).floor_mod(1.0)
}

pub fn fill_circle(pen: Pen, x: F64, y: F64, radius: F64) { fill_oval(pen, x, y, radius, radius) }

pub fn fill_oval(pen: Pen, x: F64, y: F64, across: F64, down: F64, turn: F64 = 0.0) {
  pen.begin_path()
  pen.ellipse(x, y, across, down, turn, 0, tau)
  pen.fill()
}

pub fn stroke_line(pen: Pen, from_x: F64, from_y: F64, to_x: F64, to_y: F64) {
  pen.begin_path()
  pen.move_to(from_x, from_y)
  pen.line_to(to_x, to_y)
  pen.stroke()
}

// Sets the fill to a gradient that runs down the picture.
pub fn shade(pen: Pen, top: F64, top_color: Str, bottom: F64, bottom_color: Str) {
  gradient = pen.create_linear_gradient(0, top, 0, bottom)
  gradient.add_color_stop(0, top_color)
  gradient.add_color_stop(1, bottom_color)
  pen.fill_style = gradient
}

pub fn glow(pen: Pen, x: F64, y: F64, radius: F64, color: Color, opacity: F64) {
  gradient = pen.create_radial_gradient(x, y, 0, x, y, radius)
  gradient.add_color_stop(0, color.css(opacity))
  gradient.add_color_stop(1, color.css(0.0))
  pen.fill_style = gradient
  fill_circle(pen, x, y, radius)
}
