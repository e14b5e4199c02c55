// The dawn sky and the mountains behind the lake.
import browser
import ./brush { Pen, disc, fade, glow, mix, noise, polygon }
import ./frame { Frame, horizon }

pub fn paint(pen: Pen, frame: Frame) {
  pen.fill_style = fade(pen, frame.top, horizon, ["#141c4a", "#3d3f85", "#a9679c", "#ffc19a"])
  pen.fill_rect(frame.left, frame.top, frame.right - frame.left, horizon - frame.top + 0.1)
  stars(pen, frame)
  glow(pen, "255 226 170", 0.8, frame.width * 0.5, horizon, 1.7)

  tallest = min((horizon - frame.top) * 0.8, 2.0)
  range(pen, frame, 1, tallest, lit: "#f3cfd6", shaded: "#8b83bd")
  range(pen, frame, 2, tallest * 0.5, lit: "#6f6fae", shaded: "#454d8f")
}

fn stars(pen: Pen, frame: Frame) {
  for i in 0..70 {
    height = noise(i, 11)
    x = mix(frame.left, frame.right, noise(i, 10))
    y = mix(frame.top, horizon - 0.6, height)
    disc(
      pen,
      "rgb(255 255 255 / {(0.9 - 0.8 * height).to_fixed(2)})",
      x,
      y,
      0.008 + 0.014 * noise(i, 12),
    )
  }
}

// The peaks are lowest in the middle, where the sun is about to rise, and are lit from there.
fn range(pen: Pen, frame: Frame, seed: Int, tallest: F64, lit: Str = "", shaded: Str = "") {
  middle = frame.width / 2.0
  spacing = 0.5 + tallest * 0.7
  count = ((frame.right - middle) / spacing).to_int_clamped(0, 40) + 2
  for i in reverse 0..count {
    for side in [-1, 1] {
      away = (F64(i) + 0.3 + 0.5 * noise(i * side, seed)) * spacing
      height = tallest * min(0.4 + away * 0.16, 1.0) * (0.7 + 0.3 * noise(i + side * 50, seed))
      peak(pen, middle + F64(side) * away, height, F64(side), lit, shaded)
    }
  }
}

fn peak(pen: Pen, x: F64, height: F64, outward: F64, lit: Str, shaded: Str) {
  base = horizon + 0.05
  reach = (height * 1.25 + 0.3) * outward
  summit = (x, base - height)
  shoulder = (x - reach * 0.45, base - height * 0.48)
  polygon(pen, shaded, [
    summit,
    (x + reach * 0.4, base - height * 0.68),
    (x + reach, base),
    (x - reach, base),
    shoulder,
  ])
  polygon(pen, lit, [
    summit,
    (x + reach * 0.06, base - height * 0.66),
    (x - reach * 0.14, base - height * 0.5),
    (x - reach * 0.04, base - height * 0.28),
    (x - reach * 0.3, base),
    (x - reach, base),
    shoulder,
  ])
}
