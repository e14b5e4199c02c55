// The houses under the dam.
import browser
import ./brush { Pen, glow, noise, polygon }
import ./frame { Frame }
import ./lowland { Stretch }

const walls: [Str; _] = ["#e9d8c0", "#d9b8a0", "#c9cfdc", "#e6c78f"]
const roofs: [Str; _] = ["#a8433c", "#7c3b45", "#b85f3a"]

// Two streets, staggered, with a church at the far end of the nearer one.
pub fn paint(pen: Pen, frame: Frame, village: Stretch, is_lit: Bool) {
  count = (village.to - village.from).to_int_clamped(1, 20)
  outermost = if village.outward < 0.0 { 0 } else { count - 1 }
  for street in 0..2 {
    middle = village.middle() + village.outward * 0.42 * F64(street)
    for i in 0..count {
      x = middle + (F64(i) - F64(count - 1) / 2.0) * 0.9
      y = frame.foot + 1.3 + 0.9 * F64(street) + 0.14 * noise(i, street)
      pen.save()
      pen.translate(x, y)
      house(pen, i * 2 + street * 3, is_lit, has_tower: street == 1 and i == outermost)
      pen.restore()
    }
  }
}

// The middle of its doorstep is at the origin.
fn house(pen: Pen, seed: Int, is_lit: Bool, has_tower: Bool = false) {
  half = 0.27 + 0.06 * noise(seed, 61)
  eaves = -0.36 - 0.1 * noise(seed, 62)
  roof = roofs[seed % roofs.size]
  wall = walls[(seed + seed / 4) % walls.size]
  if is_lit { glow(pen, "255 180 80", 0.3, 0.0, -0.1, 0.75) }
  if has_tower {
    pen.fill_style = wall
    pen.fill_rect(-0.1, -0.9, 0.2, 0.5)
    polygon(pen, roof, [(-0.15, -0.88), (0.0, -1.25), (0.15, -0.88)])
  }

  pen.fill_style = wall
  pen.fill_rect(-half, eaves, half * 2.0, -eaves)
  polygon(pen, roof, [
    (-half - 0.08, eaves + 0.02),
    (0.0, eaves - 0.3),
    (half + 0.08, eaves + 0.02),
  ])
  polygon(pen, "#00000030", [(0.0, eaves + 0.02), (0.0, eaves - 0.3), (half + 0.08, eaves + 0.02)])
  pen.fill_style = "#54343a"
  pen.fill_rect(-0.05, -0.2, 0.1, 0.2)
  pen.fill_style = if is_lit { "#ff9d1f" } else { "#27304f" }
  for x in [-0.21, 0.1] { pen.fill_rect(x, -0.27, 0.11, 0.12) }
}
