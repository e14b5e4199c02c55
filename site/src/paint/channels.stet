// The water inside the dam.
import browser
import ../rules/dam { Dam }
import ../rules/grid { Spot }
import ./brush { Pen, disc, fade, fraction, line, noise, write }
import ./frame { Frame, crest }
import ./motion { Motion }

pub fn paint(pen: Pen, frame: Frame, dam: Dam, motion: Motion, time: F64) {
  wet_gaps = motion.fullness.keys().filter(spot => dam.grid.at(spot) == :gap)
  pen.fill_style = fade(pen, crest, frame.foot, ["#22b5d3", "#1a8fd0"])
  pen.begin_path()
  for spot in wet_gaps { trace_water(pen, spot, motion) }
  pen.fill()

  for spot in wet_gaps {
    if motion.fullness_of(spot) < 1.0 { continue }
    if motion.drain + motion.spill > 0.0 {
      current(pen, dam, spot, time)
    } else {
      bubbles(pen, spot, time)
    }
  }

  // Each melt leaves its number behind, so that the order can be read afterward.
  for i, spot in dam.melted {
    (x, y) = (F64(spot.column) + 0.5, F64(spot.row) + 0.5)
    disc(pen, "#1677b8", x, y, 0.22)
    write(pen, "{i + 1}", "#e6f9ff", x, y, 0.24)
  }
}

// A square fills from the side that its water comes in by.
fn trace_water(pen: Pen, spot: Spot, motion: Motion) {
  share = motion.fullness_of(spot)
  feeder = motion.feeder_of(spot) else spot
  width = if feeder.column == spot.column { 1.0 } else { share }
  height = if feeder.row == spot.row { 1.0 } else { share }
  x = F64(spot.column) + if feeder.column > spot.column { 1.0 - width } else { 0.0 }
  y = F64(spot.row) + if feeder.row > spot.row { 1.0 - height } else { 0.0 }
  pen.rect(x, y, width, height)
}

fn bubbles(pen: Pen, spot: Spot, time: F64) {
  for i in 0..3 {
    seed = noise(spot.row * 3 + i, spot.column)
    risen = fraction(time * (0.12 + 0.12 * seed) + seed * 9.0)
    x = F64(spot.column) + 0.2 + 0.3 * F64(i) + 0.04 * (time * 2.0 + seed * 20.0).sin()
    pen.global_alpha = 1.6 * risen * (1.0 - risen)
    disc(pen, "white", x, F64(spot.row) + 0.95 - 0.9 * risen, 0.02 + 0.03 * seed)
  }

  pen.global_alpha = 1
}

// Streaks of foam run away from the neighbor that's nearest to the lake.
fn current(pen: Pen, dam: Dam, spot: Spot, time: F64) {
  wet_neighbors = spot.neighbors().filter(neighbor => dam.water.has(neighbor))
  upstream = wet_neighbors.min_by(neighbor => dam.water.get(neighbor) else 0) else return
  (dx, dy) = (F64(spot.column - upstream.column), F64(spot.row - upstream.row))
  for i in 0..4 {
    traveled = fraction(time * 1.7 + noise(spot.row * 4 + i, spot.column))
    (along, aside) = (0.7 * traveled - 0.5, 0.22 * F64(i) - 0.33)
    x = F64(spot.column) + 0.5 + dx * along + dy * aside
    y = F64(spot.row) + 0.5 + dy * along + dx * aside
    pen.global_alpha = 2.4 * traveled * (1.0 - traveled)
    line(pen, "white", 0.035, [(x, y), (x + dx * 0.28, y + dy * 0.28)])
  }

  pen.global_alpha = 1
}
