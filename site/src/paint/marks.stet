// What the picture points out, besides the dam itself.
import ../rules/grid { Grid, Spot }
import ../rules/runs { Direction, pieces_left }

pub data Marks {
  // The letter that the player is thinking about.
  previewed: Spot? = none,
  // The letters that melting it would leave in its row and column, and whether they'd be allowed.
  tints: Map<Spot, Bool> = Map(),
  hinted: Spot? = none,
  shaking: Spot? = none,
}

pub fn tints_for(grid: Grid, previewed: Spot?) -> Map<Spot, Bool> {
  var tints = Map<Spot, Bool>()
  spot = previewed else return tints
  for run in Direction.all.flat_map(direction => pieces_left(grid, spot, direction)) {
    for member in run.spots { tints[member] = run.is_allowed() }
  }

  tints
}
