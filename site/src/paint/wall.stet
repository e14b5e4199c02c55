// The wall itself: its gaps, the water in them, and the blocks of ice.
import browser
import ../rules/dam { Dam }
import ../rules/grid { Grid, Spot, Tile }
import ../rules/water { flood }
import ./brush { Pen, fade, line, noise, polygon, write }
import ./frame { Frame, crest }

// The dry gaps are dark, but for those that daylight or lamplight reaches from below.
pub fn paint_gaps(pen: Pen, frame: Frame, grid: Grid) {
  pen.fill_style = "#0b1630"
  pen.fill_rect(0, crest, frame.width, frame.foot - crest)
  light_gaps(pen, frame, grid, :valley, ["#14503f", "#2f9466"])
  light_gaps(pen, frame, grid, :village, ["#7a3a1a", "#dd7a26"])
  for spot in grid.spots() {
    above = Spot { ..spot, row: spot.row - 1 }
    if grid.at(spot) == :gap and grid.at(above).is_letter() { icicles(pen, spot) }
  }
}

fn icicles(pen: Pen, spot: Spot) {
  y = F64(spot.row) - 0.02
  for i in 0..5 {
    x = F64(spot.column) + 0.16 + 0.17 * F64(i)
    length = 0.08 + 0.22 * noise(spot.row * 5 + i, spot.column)
    polygon(pen, "#a9c8f055", [(x - 0.055, y), (x + 0.055, y), (x, y + length)])
  }
}

fn light_gaps(pen: Pen, frame: Frame, grid: Grid, ground: Tile, colors: [Str]) {
  pen.fill_style = fade(pen, frame.foot - 3.0, frame.foot, colors)
  pen.begin_path()
  for spot, _ in flood(grid, ground) {
    if grid.at(spot) == :gap { pen.rect(spot.column, spot.row, 1, 1) }
  }

  pen.fill()
}

pub fn paint_water(pen: Pen, frame: Frame, dam: Dam) {
  pen.fill_style = fade(pen, crest, frame.foot, ["#22b5d3", "#1683c4"])
  pen.begin_path()
  for spot, _ in dam.water {
    if dam.grid.at(spot) == :gap { pen.rect(spot.column, spot.row, 1, 1) }
  }

  pen.fill()
}

pub fn paint_ice(pen: Pen, dam: Dam) {
  for spot in dam.grid.spots() {
    :letter(letter) = dam.grid.at(spot) else continue
    pen.save()
    pen.translate(F64(spot.column) + 0.5, F64(spot.row) + 0.5)
    block(pen, spot, letter, if dam.touches_water(spot) { :wet } else { :dry })
    pen.restore()
  }
}

table Finish | top: Str  | bottom: Str | edge: Str | ink: Str {
  dry        | "#b3c9ea" | "#93b0db"   | "#6585ba" | "#233a69"
  wet        | "#ffffff" | "#d9f4fd"   | "#8fcbe8" | "#0f2450"
}

// The block's middle is at the origin.
fn block(pen: Pen, spot: Spot, letter: u8, finish: Finish) {
  pen.fill_style = finish.edge
  pen.begin_path()
  pen.round_rect(-0.485, -0.485, 0.97, 0.97, 0.1)
  pen.fill()
  pen.fill_style = fade(pen, -0.5, 0.4, [finish.top, finish.bottom])
  pen.begin_path()
  pen.round_rect(-0.485, -0.485, 0.97, 0.89, 0.1)
  pen.fill()

  // No two blocks catch the light in quite the same way.
  slant = 0.3 * noise(spot.row, spot.column)
  polygon(pen, "#ffffff30", [
    (-0.485, slant - 0.1),
    (slant - 0.1, -0.485),
    (slant + 0.08, -0.485),
    (-0.485, slant + 0.08),
  ])
  line(pen, "#ffffff90", 0.025, [(-0.4, -0.26), (-0.4, -0.37), (-0.37, -0.4), (-0.2, -0.4)])
  write(pen, "{Char(letter)}", finish.ink, 0.0, -0.04, 0.56)
}
