// The blocks of ice, and the splash that each makes as it goes.
import browser
import math { tau }
import ../rules/grid { Grid, Spot }
import ./brush { Pen, disc, fade, line, noise, polygon, write }
import ./marks { Marks }
import ./motion { Motion, seconds_to_melt }

const seconds_of_splash = 0.7

table Finish | top: Str  | bottom: Str | edge: Str | ink: Str {
  dry        | "#b3c9ea" | "#93b0db"   | "#6585ba" | "#233a69"
  wet        | "#ffffff" | "#d9f4fd"   | "#8fcbe8" | "#0f2450"
  allowed    | "#d8fbe5" | "#a5edc1"   | "#55b884" | "#0c4028"
  broken     | "#ffd9d5" | "#ffaaa6"   | "#d9686b" | "#73141c"
  hinted     | "#fff3b8" | "#ffd24d"   | "#d99a1c" | "#4d3300"
}

// `whole` is the grid as it was before anything melted.
pub fn paint(pen: Pen, whole: Grid, motion: Motion, marks: Marks, time: F64) {
  for spot in whole.spots() {
    :letter(letter) = whole.at(spot) else continue
    size = 1.0 - (motion.melted_for.get(spot) else 0.0) / seconds_to_melt
    if size <= 0.0 { continue }
    pen.save()
    pen.translate(F64(spot.column) + 0.5, F64(spot.row) + 0.5)
    pen.scale(size, size)
    if marks.shaking == spot { pen.rotate(0.09 * (time * 55.0).sin()) }
    block(pen, spot, letter, finish_of(spot, motion, marks))
    if marks.previewed == spot { outline(pen, "#1583d6") }
    pen.restore()
  }

  if marks.hinted is some(spot) {
    (x, y) = (F64(spot.column) + 0.5, F64(spot.row) + 0.5)
    brush.glow(pen, "255 215 106", 0.3 + 0.15 * (time * 4.0).sin(), x, y, 1.1)
  }

  for spot, seconds in motion.melted_for {
    if seconds < seconds_of_splash { splash(pen, spot, seconds) }
  }
}

fn finish_of(spot: Spot, motion: Motion, marks: Marks) -> Finish {
  if marks.hinted == spot { return :hinted }
  if marks.tints.get(spot) is some(is_allowed) {
    return if is_allowed { :allowed } else { :broken }
  }

  if motion.feeder_of(spot) is none { :dry } else { :wet }
}

fn outline(pen: Pen, color: Str) {
  pen.stroke_style = color
  pen.line_width = 0.07
  pen.begin_path()
  pen.round_rect(-0.45, -0.45, 0.9, 0.9, 0.08)
  pen.stroke()
}

fn splash(pen: Pen, spot: Spot, seconds: F64) {
  for i in 0..14 {
    angle = tau * F64(i) / 14.0
    distance = 0.25 + (0.7 + 1.2 * noise(i, spot.row + spot.column)) * seconds
    x = F64(spot.column) + 0.5 + angle.cos() * distance
    y = F64(spot.row) + 0.5 + angle.sin() * distance - seconds + 2.6 * seconds * seconds
    color = if i % 2 == 0 { "#ffffff" } else { "#7fe3f5" }
    disc(pen, color, x, y, 0.075 * (1.0 - seconds / seconds_of_splash))
  }
}

// The block's middle is at the origin.
fn block(pen: Pen, spot: Spot, letter: u8, finish: Finish) {
  pen.fill_style = finish.edge
  pen.begin_path()
  pen.round_rect(-0.485, -0.485, 0.97, 0.97, 0.1)
  pen.fill()
  pen.fill_style = fade(pen, -0.5, 0.4, [finish.top, finish.bottom])
  pen.begin_path()
  pen.round_rect(-0.485, -0.485, 0.97, 0.89, 0.1)
  pen.fill()

  // No two blocks catch the light in quite the same way.
  slant = 0.3 * noise(spot.row, spot.column)
  polygon(pen, "#ffffff30", [
    (-0.485, slant - 0.1),
    (slant - 0.1, -0.485),
    (slant + 0.08, -0.485),
    (-0.485, slant + 0.08),
  ])
  line(pen, "#ffffff90", 0.025, [(-0.4, -0.26), (-0.4, -0.37), (-0.37, -0.4), (-0.2, -0.4)])
  write(pen, "{Char(letter)}", finish.ink, 0.0, -0.04, 0.56)
}
