// The water that has got out: a river down the valley, or a flood through the village.
import browser
import ../rules/dam { Dam }
import ../rules/grid { Spot }
import ./brush { Pen, disc, ease, fade, fraction, line, mix, noise }
import ./frame { Frame }
import ./lowland { Stretch, river_at, river_outline }
import ./motion { Motion }

const petals: [Str; _] = ["#ffd9ec", "#fff3a8", "#ffffff", "#d9c2ff"]

pub fn paint_river(pen: Pen, frame: Frame, valley: Stretch, share: F64, time: F64) {
  if share <= 0.0 { return }
  whole_length = frame.bottom - frame.foot
  length = whole_length * min(share * 1.6, 1.0)
  pen.fill_style = fade(pen, frame.foot, frame.bottom, ["#1a8fd0", "#39c4de"])
  brush.trace_shape(pen, river_outline(frame, valley, length, 0.03))
  pen.fill()

  for i in 0..26 {
    distance = fraction(time * 0.45 + noise(i, 81)) * whole_length
    if distance + 0.3 > length { continue }
    aside = noise(i, 82) * 1.5 - 0.75
    line(pen, "#ffffff80", 0.03, [0.0, 0.15, 0.3].map(further => {
      (x, half_width) = river_at(valley, distance + further)
      (x + aside * half_width, frame.foot + distance + further)
    }))
  }

  if length < whole_length {
    (x, half_width) = river_at(valley, length)
    foam(pen, x - half_width, x + half_width, frame.foot + length, time)
  }

  flowers(pen, frame, valley, share)
}

// They open along both banks, behind the head of the water.
fn flowers(pen: Pen, frame: Frame, valley: Stretch, share: F64) {
  for i in 0..70 {
    along = noise(i, 83)
    opened = ((share - along * 0.65) * 3.0).clamp(0.0, 1.0)
    distance = mix(0.5, frame.bottom - frame.foot, along)
    (middle, half_width) = river_at(valley, distance)
    x = middle + (half_width + 0.14 + 0.6 * noise(i, 84)) * if i % 2 == 0 { 1.0 } else { -1.0 }
    disc(pen, petals[i / 2 % petals.size], x, frame.foot + distance, 0.052 * opened)
    disc(pen, "#f2a03d", x, frame.foot + distance, 0.02 * opened)
  }
}

// The flood is drawn under the houses, and then thinly over them.
pub fn paint_flood(pen: Pen, frame: Frame, village: Stretch, share: F64, opacity: F64) {
  if share <= 0.0 { return }
  depth = (frame.bottom - frame.foot + 1.5) * ease(share)
  (inner, outer) = if village.outward < 0.0 {
    (village.to, village.from)
  } else {
    (village.from, village.to)
  }

  spur = inner - village.outward * 0.4
  far = outer + village.outward * depth * 0.7
  pen.global_alpha = opacity
  pen.fill_style = fade(pen, frame.foot, frame.bottom, ["#1a8fd0", "#1c5f9e"])
  brush.trace_shape(pen, [
    (spur, frame.foot + depth * 0.8),
    (spur, frame.foot),
    (outer, frame.foot),
  ])
  pen.bezier_curve_to(
    far,
    frame.foot + depth * 0.3,
    far,
    frame.foot + depth * 1.2,
    spur,
    frame.foot + depth * 0.8,
  )
  pen.fill()
  pen.global_alpha = 1
}

pub fn paint_flood_waves(pen: Pen, frame: Frame, village: Stretch, share: F64, time: F64) {
  pen.global_alpha = (share - 0.5).clamp(0.0, 0.5)
  for i in 0..22 {
    x = mix(village.from, village.to, noise(i, 85)) + 0.1 * (time * 1.5 + F64(i)).sin()
    y = frame.foot + 0.5 + 1.9 * noise(i, 86)
    line(pen, "white", 0.03, [
      (x - 0.18, y),
      (x - 0.06, y - 0.04),
      (x + 0.06, y),
      (x + 0.18, y - 0.04),
    ])
  }

  pen.global_alpha = 1
}

// White water boils wherever a wet gap opens onto the ground.
pub fn paint_spray(pen: Pen, frame: Frame, dam: Dam, motion: Motion, time: F64) {
  foot_row = dam.grid.height() - 1
  for column in 0..dam.grid.width {
    is_pouring =
      [foot_row - 1, foot_row].all(row => motion.fullness_of(Spot { row, column }) >= 1.0)
    if is_pouring { foam(pen, F64(column), F64(column) + 1.0, frame.foot, time) }
  }
}

fn foam(pen: Pen, left: F64, right: F64, y: F64, time: F64) {
  for i in 0..9 {
    churn = (time * 7.0 + F64(i) * 2.4).sin()
    x = mix(left, right, (F64(i) + 0.5) / 9.0)
    disc(pen, "#f2fcffd8", x, y + 0.05 * churn, 0.11 + 0.035 * churn)
  }
}
