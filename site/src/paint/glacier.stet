// The two shoulders of old ice that the dam is wedged between.
import browser
import ./brush { Pen, Point, line, mix, noise, polygon }
import ./frame { Frame, crest }

const facet_width = 0.95

pub fn paint(pen: Pen, frame: Frame) {
  columns = (-frame.left / facet_width).to_int_clamped(0, 40) + 2
  rows = (frame.foot - crest).to_int_clamped(1, 40) + 1
  for side in [-1, 1] {
    shoulder = Shoulder { frame, side, rows }
    for column in 0..columns {
      for row in 0..rows { shoulder.paint_facets(pen, row, column) }
    }

    shoulder.paint_snow(pen, columns)
  }
}

// `side` is -1 on the left and 1 on the right. Its columns are counted away from the dam.
data Shoulder { frame: Frame, side: Int, rows: Int }

fn Shoulder.corner(self, row: Int, column: Int) -> Point {
  key = column * @side + @side * 100
  wobble = if column == 0 { 0.0 } else { 0.6 }
  away = (F64(column) + wobble * (noise(row, key) - 0.5)) * facet_width
  top = crest - 0.12 - 1.15 * (1.0 - (-away * 0.55).exp())
  bottom = @frame.foot + min(away * 0.1, 0.3)
  y = mix(top, bottom, F64(row) / F64(@rows)) + wobble * 0.6 * (noise(key, row + 40) - 0.5)
  (if @side < 0 { -away } else { @frame.width + away }, y)
}

fn Shoulder.paint_facets(self, pen: Pen, row: Int, column: Int) {
  (a, b) = (@corner(row, column), @corner(row, column + 1))
  (c, d) = (@corner(row + 1, column + 1), @corner(row + 1, column))
  halves = if noise(row, column * @side) < 0.5 {
    [[a, b, c], [a, c, d]]
  } else {
    [[a, b, d], [b, c, d]]
  }

  for i, half in halves {
    depth = (F64(row) + 0.5 * F64(i)) / F64(@rows)
    lightness = mix(56.0, 21.0, depth.sqrt()) + 8.0 * noise(row * 2 + i, column * @side + 7)
    color = "hsl({mix(212.0, 224.0, depth).to_fixed(0)} 46% {lightness.to_fixed(1)}%)"
    polygon(pen, color, half)

    // An outline of the same color hides the seams.
    line(pen, color, 0.015, half)
  }
}

fn Shoulder.paint_snow(self, pen: Pen, columns: Int) {
  var upper = List<Point>(), lower = List<Point>()
  for column in 0..columns {
    (x, y) = @corner(0, column)
    (next_x, next_y) = @corner(0, column + 1)
    upper.push((x, y - 0.04))
    lower.push((x, y + 0.14))
    lower.push((mix(x, next_x, 0.55), mix(y, next_y, 0.55) + 0.2 + 0.3 * noise(column, @side)))
  }

  upper.push(@corner(0, columns))
  polygon(pen, "#eef1fd", upper + lower.reversed())
}
