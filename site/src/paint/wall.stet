// The wall itself: its gaps, the water in them, and the blocks of ice.
import browser
import ../rules/dam { Dam }
import ../rules/grid { Spot }
import ./brush { Pen, fade, line, noise, write }
import ./frame { Frame, crest }

pub fn paint(pen: Pen, frame: Frame, dam: Dam) {
  pen.fill_style = "#0b1630"
  pen.fill_rect(0, crest, frame.width, frame.foot - crest)
  pen.fill_style = fade(pen, crest, frame.foot, ["#22b5d3", "#1683c4"])
  for spot, _ in dam.water { pen.fill_rect(spot.column, spot.row, 1, 1) }
  for spot in dam.grid.spots() {
    if dam.grid.at(spot) is :letter(letter) { block(pen, spot, letter, dam.touches_water(spot)) }
  }
}

fn block(pen: Pen, spot: Spot, letter: u8, is_wet: Bool) {
  pen.save()
  pen.translate(F64(spot.column) + 0.5, F64(spot.row) + 0.5)
  pen.fill_style = if is_wet { "#ffffff" } else { "#a9c4e4" }
  pen.begin_path()
  pen.round_rect(-0.48, -0.48, 0.96, 0.96, 0.1)
  pen.fill()
  write(pen, "{Char(letter)}", "#12264d", 0.0, -0.03, 0.56)
  pen.restore()
}
