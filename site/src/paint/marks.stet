// What the picture points out, besides the dam itself.
import ../rules/grid { Grid, Spot }
import ../rules/runs { Direction, pieces_left }

pub data Marks {
  // The letter that the player is thinking about.
  subject: Spot? = none,
  // The letters that melting it would leave in its row and column, and whether they'd be allowed.
  verdicts: Map<Spot, Bool> = Map(),
  hinted: Spot? = none,
  shaking: Spot? = none,
}

pub fn verdicts_for(grid: Grid, subject: Spot?) -> Map<Spot, Bool> {
  var verdicts = Map<Spot, Bool>()
  spot = subject else return verdicts
  for run in Direction.all.flat_map(direction => pieces_left(grid, spot, direction)) {
    for member in run.spots { verdicts[member] = run.is_allowed() }
  }

  verdicts
}
