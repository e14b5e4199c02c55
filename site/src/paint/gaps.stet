// The hollows in the dam, as they look while they're dry.
import browser
import ../rules/grid { Grid, Spot, Tile }
import ../rules/water { flood }
import ./brush { Pen, fade, noise, polygon }
import ./frame { Frame, crest }

// The dry gaps are dark, but for those that daylight or lamplight reaches from below.
pub fn paint(pen: Pen, frame: Frame, grid: Grid) {
  pen.fill_style = "#0b1630"
  pen.fill_rect(0, crest, frame.width, frame.foot - crest)
  light_gaps(pen, frame, grid, :valley, ["#14503f", "#2f9466"])
  light_gaps(pen, frame, grid, :village, ["#7a3a1a", "#dd7a26"])
  for spot in grid.spots() {
    // This shows in the seams between the blocks.
    if grid.at(spot).is_letter() {
      pen.fill_style = "#2c5d9b"
      pen.fill_rect(spot.column, spot.row, 1, 1)
    }

    above = Spot { ..spot, row: spot.row - 1 }
    if grid.at(spot) == :gap and grid.at(above).is_letter() { icicles(pen, spot) }
  }
}

fn icicles(pen: Pen, spot: Spot) {
  y = F64(spot.row)
  for i in 0..5 {
    x = F64(spot.column) + 0.16 + 0.17 * F64(i)
    length = 0.08 + 0.22 * noise(spot.row * 5 + i, spot.column)
    polygon(pen, "#a9c8f055", [(x - 0.055, y), (x + 0.055, y), (x, y + length)])
  }
}

fn light_gaps(pen: Pen, frame: Frame, grid: Grid, ground: Tile, colors: [Str]) {
  pen.fill_style = fade(pen, frame.foot - 3.0, frame.foot, colors)
  pen.begin_path()
  for spot, _ in flood(grid, ground) {
    if grid.at(spot) == :gap { pen.rect(spot.column, spot.row, 1, 1) }
  }

  pen.fill()
}
