// The ground below the dam: the empty valley, and the wooded spur between it and the village.
import browser
import ../rules/grid { Grid, Tile }
import ./brush { Pen, Point, disc, fade, mix, noise, polygon, write }
import ./frame { Frame }

// The part of the dam's foot that one kind of ground lies under.
pub data Stretch { from: F64, to: F64, outward: F64 }

pub fn Stretch.of(grid: Grid, ground: Tile) -> Stretch {
  foot = grid.rows[grid.height() - 1]
  from = foot.find(ground) else panic("every dam has a valley, a spur and a village")
  to = from + foot.count(tile => tile == ground)
  Stretch { from: F64(from), to: F64(to), outward: if from == 0 { -1.0 } else { 1.0 } }
}

pub fn Stretch.middle(self) -> F64 { (@from + @to) / 2.0 }

// The middle of the riverbed and half its width, at some distance below the dam.
pub fn river_at(valley: Stretch, distance: F64) -> (F64, F64) {
  bend =
    valley.outward * (0.42 * distance + 0.36 * (distance * 1.9 - 1.2).sin() * min(distance, 1.0))
  funnel = ((valley.to - valley.from) / 2.0 - 0.4) * (-distance * 2.6).exp()
  (valley.middle() + bend, 0.4 + funnel + 0.06 * distance)
}

// The outline of the river, as far as `length` below the dam.
pub fn river_outline(frame: Frame, valley: Stretch, length: F64, margin: F64) -> List<Point> {
  var near_bank = List<Point>(), far_bank = List<Point>()
  for i in 0..=30 {
    distance = length * F64(i) / 30.0
    (x, half_width) = river_at(valley, distance)
    near_bank.push((x - half_width - margin, frame.foot + distance))
    far_bank.push((x + half_width + margin, frame.foot + distance))
  }

  near_bank + far_bank.reversed()
}

pub fn paint_ground(pen: Pen, frame: Frame, grid: Grid) {
  depth = frame.bottom - frame.foot
  pen.fill_style = fade(pen, frame.foot, frame.bottom, ["#1b4650", "#2a6657", "#1d4d48"])
  pen.fill_rect(frame.left, frame.foot - 0.3, frame.right - frame.left, depth + 0.3)
  for i in 0..160 {
    x = mix(frame.left, frame.right, noise(i, 21))
    y = frame.foot + depth * noise(i, 22)
    polygon(pen, "#3b7d6480", [
      (x - 0.06, y),
      (x - 0.04, y - 0.09),
      (x, y - 0.03),
      (x + 0.03, y - 0.11),
      (x + 0.06, y),
    ])
  }

  riverbed(pen, frame, Stretch.of(grid, :valley))
}

fn riverbed(pen: Pen, frame: Frame, valley: Stretch) {
  length = frame.bottom - frame.foot
  polygon(pen, "#3f6558", river_outline(frame, valley, length, 0.07))
  polygon(pen, "#6d7468", river_outline(frame, valley, length, -0.03))
  for i in 0..60 {
    distance = 0.1 + length * noise(i, 31)
    (x, half_width) = river_at(valley, distance)
    color = if i % 2 == 0 { "#899083" } else { "#565f59" }
    across = (noise(i, 32) * 1.6 - 0.8) * half_width
    disc(pen, color, x + across, frame.foot + distance, 0.02 + 0.035 * noise(i, 33))
  }
}

pub fn paint_spur(pen: Pen, frame: Frame, grid: Grid) {
  spur = Stretch.of(grid, :rock)
  steps = ((frame.bottom - frame.foot) / 0.42).to_int_clamped(1, 40) + 2
  for i in 0..steps {
    x = spur.middle() + if i == 0 { 0.0 } else { (noise(i, 41) - 0.5) * 0.3 }
    y = frame.foot + 0.38 + F64(i) * 0.42
    boulder(pen, x, y, 0.47 + 0.1 * noise(i, 42), i)
    if i > 1 {
      pine(pen, x + if i % 2 == 0 { 0.3 } else { -0.3 }, y, 0.62 + 0.25 * noise(i, 43))
    }
  }
}

fn boulder(pen: Pen, x: F64, y: F64, size: F64, seed: Int) {
  top = (x + (noise(seed, 44) - 0.5) * 0.3, y - size * 0.85)
  base = (x + size * 0.15, y + 0.14)
  polygon(pen, "hsl(224 17% {44 + seed * 7 % 3 * 5}%)", [
    (x - size, y),
    (x - size * 0.85, y - size * 0.55),
    top,
    base,
  ])
  polygon(pen, "hsl(226 24% {29 + seed * 7 % 3 * 4}%)", [
    top,
    (x + size * 0.85, y - size * 0.55),
    (x + size, y),
    base,
  ])
}

// Woods fill the ground on both sides, clear of the river and the houses.
pub fn paint_woods(pen: Pen, frame: Frame, grid: Grid) {
  valley = Stretch.of(grid, :valley)
  count = ((frame.right - frame.left) * 7.0).to_int_clamped(0, 400)
  for i in 0..count {
    distance = 0.45 + (frame.bottom - frame.foot) * F64(i) / F64(count)
    x = mix(frame.left, frame.right, noise(i, 51))
    (river_x, half_width) = river_at(valley, distance)
    is_clear = (x < -1.0 or x > frame.width + 1.0) and (x - river_x).abs() > half_width + 0.6
    if is_clear {
      pine(pen, x, frame.foot + distance, 0.55 + 0.5 * noise(i, 52))
    }
  }
}

fn pine(pen: Pen, x: F64, y: F64, height: F64) {
  for tier in 0..3 {
    base = y - height * 0.26 * F64(tier)
    reach = height * (0.3 - 0.065 * F64(tier))
    tip = (x, base - height * 0.48)
    polygon(pen, "#1c5450", [(x - reach, base), tip, (x, base + 0.02)])
    polygon(pen, "#0f343c", [(x + reach, base), tip, (x, base + 0.02)])
  }
}

// Names the two sides, and marks just which columns each is under.
pub fn paint_signs(pen: Pen, frame: Frame, grid: Grid) {
  sign(pen, frame, Stretch.of(grid, :valley), "VALLEY", "#8ff0b4")
  sign(pen, frame, Stretch.of(grid, :village), "VILLAGE", "#ffb866")
}

fn sign(pen: Pen, frame: Frame, stretch: Stretch, name: Str, color: Str) {
  (left, right, y) = (stretch.from + 0.08, stretch.to - 0.08, frame.foot + 0.08)
  brush.line(pen, color, 0.035, [(left, y), (left, y + 0.13), (right, y + 0.13), (right, y)])
  pen.fill_style = color
  pen.begin_path()
  pen.round_rect(stretch.middle() - 0.66, y - 0.02, 1.32, 0.32, 0.16)
  pen.fill()
  write(pen, name, "#12264d", stretch.middle(), y + 0.14, 0.21)
}
