// Where water goes.
import ./grid { Grid, Spot, Tile, share_an_edge }

// The spots that a flood covers, each with the number of steps that it took to get there.
pub type Reach = Map<Spot, Int>

// Spreads from every `source` tile through open squares, by shared edges.
pub fn flood(grid: Grid, source: Tile) -> Reach {
  require source.is_open()
  claim is_flood(grid, source, result)

  var reach = Reach(), queue = List<Spot>()
  spots = grid.spots()
  for i, spot in spots {
    invariant every j in 0..i {
      if grid.at(spots[j]) == source { reach.has(spots[j]) }
    }

    invariant every other, steps in reach {
      grid.at(other) == source and steps == 0 and queue.has(other)
    }

    invariant every other in queue { reach.has(other) }

    if grid.at(spot) == source {
      reach[spot] = 0
      queue.push(spot)
    }
  }

  var next: Size = 0
  while queue.get(next) is some(spot) {
    invariant covers_source(grid, source, reach) and is_fed(grid, source, reach)
    invariant next <= queue.size
    invariant every other, _ in reach { queue.has(other) }
    invariant every i in 0..next { has_spread_from(grid, reach, queue[i]) }

    steps = reach.get(spot) else panic("a spot is only queued once it's been reached")
    neighbors = spot.neighbors()
    for n, neighbor in neighbors {
      invariant covers_source(grid, source, reach) and is_fed(grid, source, reach)
      invariant queue.get(next) == spot and reach.get(spot) == steps
      invariant every other, _ in reach { queue.has(other) }
      invariant every i in 0..next { has_spread_from(grid, reach, queue[i]) }
      invariant every i in 0..n {
        if grid.at(neighbors[i]).is_open() { reach.has(neighbors[i]) }
      }

      if grid.at(neighbor).is_open() and not reach.has(neighbor) {
        reach[neighbor] = steps + 1
        queue.push(neighbor)
      }
    }

    next += 1
  }

  reach
}

// A flood covers its source, stops only at ice or rock, and never appears from nowhere.
pub spec fn is_flood(grid: Grid, source: Tile, reach: Reach) -> Bool {
  covers_source(grid, source, reach)
    and (every spot, _ in reach { has_spread_from(grid, reach, spot) })
    and is_fed(grid, source, reach)
}

spec fn covers_source(grid: Grid, source: Tile, reach: Reach) -> Bool {
  every spot: Spot {
    if grid.at(spot) == source { reach.has(spot) }
  }
}

spec fn has_spread_from(grid: Grid, reach: Reach, spot: Spot) -> Bool {
  every other: Spot {
    if share_an_edge(spot, other) and grid.at(other).is_open() { reach.has(other) }
  }
}

// Each spot is the source, or got its water from a neighbor that's a step closer to it.
spec fn is_fed(grid: Grid, source: Tile, reach: Reach) -> Bool {
  every spot, steps in reach {
    grid.at(spot).is_open()
      and steps >= 0
      and (grid.at(spot) == source
        or any other, fewer in reach { share_an_edge(other, spot) and fewer < steps })
  }
}

// A chain of open squares that starts at the source, each sharing an edge with the one before.
pub spec fn is_channel(grid: Grid, source: Tile, path: [Spot]) -> Bool {
  path.size > 0
    and grid.at(path[0]) == source
    and (every i in 0..path.size { grid.at(path[i]).is_open() })
    and (every i in 1..path.size { share_an_edge(path[i - 1], path[i]) })
}

// Water gets to the end of every channel.
pub proof fn fills_every_channel(grid: Grid, source: Tile, reach: Reach, path: [Spot]) {
  require is_flood(grid, source, reach) and is_channel(grid, source, path)
  claim reach.has(path[path.size - 1])

  if path.size > 1 {
    fills_every_channel(grid, source, reach, path[..path.size - 1])
  }
}

// Water is nowhere else: there's a channel to each spot that it covers.
pub proof fn comes_by_a_channel(grid: Grid, source: Tile, reach: Reach, spot: Spot) {
  require is_flood(grid, source, reach) and reach.has(spot)

  spec path = channel_to(grid, source, reach, spot)
  claim is_channel(grid, source, path) and path[path.size - 1] == spot
}

spec fn channel_to(grid: Grid, source: Tile, reach: Reach, spot: Spot) -> [Spot] {
  require is_fed(grid, source, reach) and reach.has(spot)
  claim is_channel(grid, source, result) and result[result.size - 1] == spot
  decreases reach.get(spot) else 0

  if grid.at(spot) == source { return [spot] }
  steps = reach.get(spot) else 0
  feeder = reach.keys()
    .first_where(other => share_an_edge(other, spot) and (reach.get(other) else 0) < steps)
  channel_to(grid, source, reach, feeder else spot) + [spot]
}
