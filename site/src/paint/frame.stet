// Fits the scene to the stage. The scene is measured in squares: a spot covers x from `column` to
// `column + 1`, and y from `row` to `row + 1`.
import ../rules/grid { Grid }

// The ice starts below the lake's row.
pub const crest = 1.0

// The lake's far shore.
pub const horizon = -0.2

const largest_square = 92.0
const room_above = 2.5
const room_below = 2.6
const room_beside = 0.3

pub data Frame {
  // The pixels in one square.
  scale: F64,
  // The edges of what can be seen.
  left: F64,
  right: F64,
  top: F64,
  bottom: F64,
  // Where the ice ends, across and down.
  width: F64,
  foot: F64,
}

pub fn Frame.fit(grid: Grid, stage_width: F64, stage_height: F64) -> Frame {
  width = F64(grid.width)
  foot = F64(grid.height()) - 1.0
  height = room_above + foot - crest + room_below
  scale =
    min(stage_width / (width + 2.0 * room_beside), stage_height / height).clamp(1.0, largest_square)
  beside = (stage_width / scale - width) / 2.0
  spare = (stage_height / scale - height) / 2.0
  Frame {
    scale,
    left: -beside,
    right: width + beside,
    top: crest - room_above - spare,
    bottom: foot + room_below + spare,
    width,
    foot,
  }
}
