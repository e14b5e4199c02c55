// Puts the picture together, on three canvases. Only the middle one is painted at every frame.
import ../rules/dam { Dam }
import ../rules/grid { Grid }
import ./brush { Pen }
import ./frame { Frame }
import ./glacier
import ./lake
import ./lowland { Stretch }
import ./sky
import ./village
import ./wall

pub fn paint_back(pen: Pen, frame: Frame, grid: Grid) {
  sky.paint(pen, frame)
  lowland.paint_ground(pen, frame, grid)
  wall.paint_gaps(pen, frame, grid)
}

pub fn paint_middle(pen: Pen, frame: Frame, dam: Dam) {
  lake.paint(pen, frame)
  wall.paint_water(pen, frame, dam)
  village.paint(pen, frame, Stretch.of(dam.grid, :village))
  wall.paint_ice(pen, dam)
}

pub fn paint_front(pen: Pen, frame: Frame, grid: Grid) {
  glacier.paint(pen, frame)
  lowland.paint_woods(pen, frame, grid)
  lowland.paint_spur(pen, frame, grid)
  lowland.paint_signs(pen, frame, grid)
}
