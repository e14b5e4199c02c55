// The lake behind the dam, which sinks as it drains.
import browser
import ./brush { Pen, fade, line, mix, noise }
import ./frame { Frame, crest, horizon }

pub fn paint(pen: Pen, frame: Frame, drained: F64, time: F64) {
  width = frame.right - frame.left
  shore = mix(horizon, crest - 0.4, brush.ease(drained))
  pen.fill_style = fade(pen, horizon, crest, ["#9a86a8", "#4d5586", "#323d6b"])
  pen.fill_rect(frame.left, horizon, width, crest - horizon)
  for i in 0..24 {
    x = mix(-2.5, frame.width + 2.5, noise(i, 73))
    y = mix(horizon + 0.1, crest - 0.4, noise(i, 74))
    line(pen, "#b9b3d655", 0.04, [(x, y), (x + 0.1 + 0.3 * noise(i, 75), y)])
  }

  pen.fill_style = fade(pen, shore, crest, ["#f0b9b0", "#6fa9d2", "#2fb4d8", "#22b5d3"])
  pen.fill_rect(frame.left, shore, width, crest - shore + 0.01)
  ripples(pen, frame, shore, time)
}

fn ripples(pen: Pen, frame: Frame, shore: F64, time: F64) {
  for i in 0..50 {
    nearness = noise(i, 71)
    wave = (time * 0.9 + F64(i)).sin()
    x = mix(-2.5, frame.width + 2.5, noise(i, 72)) + 0.12 * (time * 0.5 + F64(i * 2)).sin()
    y = mix(shore + 0.05, crest - 0.1, nearness)
    reach = (0.08 + 0.22 * nearness) * (0.7 + 0.3 * wave)
    pen.global_alpha = 0.24 + 0.18 * wave
    line(pen, "white", 0.012 + 0.018 * nearness, [(x - reach, y), (x + reach, y)])
  }

  pen.global_alpha = 1
}
