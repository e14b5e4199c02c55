// Puts the picture together, on three canvases. Only the middle one is painted at every frame.
import ../rules/dam { Dam }
import ../rules/grid { Grid }
import ./brush { Pen }
import ./channels
import ./frame { Frame }
import ./gaps
import ./glacier
import ./ice
import ./lake
import ./lowland { Stretch }
import ./marks { Marks }
import ./motion { Motion }
import ./outflow
import ./sky
import ./village

pub fn paint_back(pen: Pen, frame: Frame, grid: Grid) {
  sky.paint(pen, frame)
  lowland.paint_ground(pen, frame, grid)
  gaps.paint(pen, frame, grid)
}

// `whole` is the grid as it was before anything melted, and `time` is in seconds.
pub fn paint_middle(
  pen: Pen,
  frame: Frame,
  whole: Grid,
  dam: Dam,
  motion: Motion,
  marks: Marks,
  time: F64,
) {
  lake.paint(pen, frame, max(motion.drain, motion.spill), time)
  channels.paint(pen, frame, dam, motion, time)
  outflow.paint_river(pen, frame, Stretch.of(whole, :valley), motion.drain, time)

  streets = Stretch.of(whole, :village)
  outflow.paint_flood(pen, frame, streets, motion.spill, 1.0)
  village.paint(pen, frame, streets, motion.spill < 0.3)
  outflow.paint_flood(pen, frame, streets, motion.spill, 0.4)
  outflow.paint_flood_waves(pen, frame, streets, motion.spill, time)

  ice.paint(pen, whole, motion, marks, time)
  outflow.paint_spray(pen, frame, dam, motion, time)
}

pub fn paint_front(pen: Pen, frame: Frame, grid: Grid) {
  glacier.paint(pen, frame)
  lowland.paint_woods(pen, frame, grid)
  lowland.paint_spur(pen, frame, grid)
  lowland.paint_signs(pen, frame, grid)
}
