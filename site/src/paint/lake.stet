// The lake behind the dam.
import browser
import ./brush { Pen, fade, line, mix, noise }
import ./frame { Frame, crest, horizon }

pub fn paint(pen: Pen, frame: Frame) {
  pen.fill_style = fade(pen, horizon, crest, ["#f0b9b0", "#6fa9d2", "#2fb4d8", "#22b5d3"])
  pen.fill_rect(frame.left, horizon, frame.right - frame.left, crest - horizon + 0.02)
  for i in 0..60 {
    nearness = noise(i, 71)
    x = mix(-2.5, frame.width + 2.5, noise(i, 72))
    y = mix(horizon + 0.05, crest - 0.1, nearness)
    reach = 0.08 + 0.22 * nearness
    line(pen, "#ffffff50", 0.012 + 0.018 * nearness, [(x - reach, y), (x + reach, y)])
  }
}
