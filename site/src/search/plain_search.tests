// Searches that try every melt by the real rules. They share nothing with the solver, which they
// check.
import ../rules/dam { Dam }

fn after_each_melt(dam: Dam) -> List<Dam> {
  var dams = List<Dam>()
  for spot in dam.grid.spots() {
    if dam.refusal(spot) is not none { continue }
    var after = copy dam
    after.melt(spot)
    dams.push(after)
  }

  dams
}

// Goes a level at a time, and stops at the first that has a drained dam.
pub fn plain_fewest_melts(start: Dam) -> Int? {
  var level: List<Dam> = [copy start], seen = Set<Text>()
  while not level.is_empty() {
    if level.first_where(dam => dam.outcome() == :drained) is some(dam) { return dam.melted.size }
    level = level.flat_map(after_each_melt).filter(dam => seen.add(dam.grid.picture()))
  }

  none
}

// `melts_left` is the fewest that would drain the dam, or none at a dead end.
pub data Position { dam: Dam, melts_left: Int? }

// Every position that a player can get into.
pub fn all_positions(start: Dam) -> List<Position> {
  var known = Map<Text, Position>()
  _ = explore(start, edit known)
  known.values()
}

fn explore(dam: Dam, edit known: Map<Text, Position>) -> Int? {
  picture = dam.grid.picture()
  if known.get(picture) is some(position) { return position.melts_left }
  onward = after_each_melt(dam).filter_map(next => explore(next, edit known))
  melts_left = if dam.outcome() == :drained { some(0) } else { onward.min().map(left => left + 1) }
  known[picture] = Position { dam: copy dam, melts_left }
  melts_left
}
