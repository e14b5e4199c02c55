// Shapes and colors that all the painters use.
import browser
import math { tau }
import ./frame { Frame }

pub type Pen = CanvasRenderingContext2D
pub type Point = (F64, F64)

// Sizes and clears a canvas, and returns a pen that draws in the scene's squares.
pub fn pen_for(canvas: HTMLCanvasElement, frame: Frame) -> Pen? {
  scale = frame.scale * min(window.device_pixel_ratio, 2.0)
  width = ((frame.right - frame.left) * scale).round().to_int_clamped(1, 8192)
  height = ((frame.bottom - frame.top) * scale).round().to_int_clamped(1, 8192)
  if canvas.width != width { canvas.width = width }
  if canvas.height != height { canvas.height = height }
  pen = try canvas.get_context("2d")
  pen.reset_transform()
  pen.clear_rect(0, 0, width, height)
  pen.set_transform(scale, 0, 0, scale, -frame.left * scale, -frame.top * scale)
  pen.line_cap = :round
  pen.line_join = :round
  pen
}

// A number from 0 to 1 that looks random, and is always the same for the same two keys.
pub fn noise(a: Int, b: Int) -> F64 {
  fraction((F64(a) * 127.1 + F64(b) * 311.7 + 74.7).sin() * 43758.5453)
}

pub fn mix(from: F64, to: F64, share: F64) -> F64 { from + (to - from) * share }

// Starts quickly and slows to a stop, as `share` goes from 0 to 1.
pub fn ease(share: F64) -> F64 { 1.0 - (1.0 - share) * (1.0 - share) }

pub fn fraction(number: F64) -> F64 { number - number.floor() }

pub fn trace_shape(pen: Pen, points: [Point]) {
  pen.begin_path()
  for (x, y) in points { pen.line_to(x, y) }
}

pub fn polygon(pen: Pen, color: Str, points: [Point]) {
  pen.fill_style = color
  trace_shape(pen, points)
  pen.fill()
}

pub fn line(pen: Pen, color: Str, width: F64, points: [Point]) {
  pen.stroke_style = color
  pen.line_width = width
  trace_shape(pen, points)
  pen.stroke()
}

pub fn disc(pen: Pen, color: Str, x: F64, y: F64, radius: F64) {
  pen.fill_style = color
  pen.begin_path()
  pen.arc(x, y, radius, 0, tau)
  pen.fill()
}

// A blend from `top` down to `bottom`, with its colors evenly spaced.
pub fn fade(pen: Pen, top: F64, bottom: F64, colors: [Str]) -> CanvasGradient {
  gradient = pen.create_linear_gradient(0, top, 0, bottom)
  for i, color in colors {
    gradient.add_color_stop(F64(i) / F64(colors.size - 1), color)
  }

  gradient
}

// A pool of light. `rgb` is its three channels, as in "255 160 60".
pub fn glow(pen: Pen, rgb: Str, strength: F64, x: F64, y: F64, radius: F64) {
  light = pen.create_radial_gradient(x, y, 0, x, y, radius)
  light.add_color_stop(0, "rgb({rgb} / {strength.to_fixed(3)})")
  light.add_color_stop(1, "rgb({rgb} / 0)")
  pen.fill_style = light
  pen.fill_rect(x - radius, y - radius, radius * 2.0, radius * 2.0)
}

// Browsers set very small type badly, so it's drawn at 100 pixels and scaled down.
pub fn write(pen: Pen, text: Str, color: Str, x: F64, y: F64, size: F64) {
  pen.save()
  pen.translate(x, y)
  pen.scale(size / 100.0, size / 100.0)
  pen.font = "700 100px Rockwell, 'Roboto Slab', Georgia, 'DejaVu Serif', serif"
  pen.text_align = :center
  pen.fill_style = color
  pen.fill_text(text, 0, 36)
  pen.restore()
}
