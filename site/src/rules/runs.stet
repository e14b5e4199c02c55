// Runs of letters, and the rule that each one of two or more is a word.
import ./grid { Grid, Spot, Tile }
import ./words { is_word }

pub type Direction = across | down

// Part of a row or a column, up to but not including `to`.
pub data Span { from: Size, to: Size }

// An unbroken stretch of letters, with no letter just before or after it.
pub spec fn is_run(line: [Tile], span: Span) -> Bool {
  span.from < span.to <= line.size
    and (every i in span.from..span.to { line[i].is_letter() })
    and (span.from == 0 or not line[span.from - 1].is_letter())
    and (span.to == line.size or not line[span.to].is_letter())
}

pub spec fn has_only_words(line: [Tile]) -> Bool {
  every span: Span {
    if is_run(line, span) and span.to - span.from >= 2 { is_word(spell(line[span.from..span.to])) }
  }
}

pub spec fn is_crossword(grid: Grid) -> Bool {
  (every row in 0..grid.rows.size { has_only_words(grid.rows[row]) })
    and (every column in 0..grid.width { has_only_words(grid.column(column)) })
}

fn runs_in(line: [Tile]) -> List<Span> {
  claim every span: Span { result.has(span) == is_run(line, span) }

  var runs = List<Span>(), from: Size = 0
  for i, tile in line {
    invariant from <= i and (from == 0 or not line[from - 1].is_letter())
    invariant every j in from..i { line[j].is_letter() }
    invariant every span: Span { runs.has(span) == (is_run(line, span) and span.to <= i) }

    if not tile.is_letter() {
      from = i + 1
    } else if i + 1 == line.size or not line[i + 1].is_letter() {
      runs.push(Span { from, to: i + 1 })
    }
  }

  runs
}

pub fn spell(tiles: [Tile]) -> Text { tiles.map(tile => tile.symbol()).utf8_lossy() }

pub fn check_line(line: [Tile]) -> Bool {
  claim result == has_only_words(line)

  runs_in(line).all(span => span.to - span.from < 2 or is_word(spell(line[span.from..span.to])))
}

pub fn check_grid(grid: Grid) -> Bool {
  claim result == is_crossword(grid)

  for row in grid.rows {
    if not check_line(row) { return false }
  }

  for column in 0..grid.width {
    if not check_line(grid.column(column)) { return false }
  }

  true
}

// A run as the player sees it.
pub data Run { direction: Direction, spots: List<Spot>, letters: Text }

// A single letter may stand by itself.
pub fn Run.is_allowed(self) -> Bool { @letters.size < 2 or is_word(@letters) }

// The run that has this spot in it, or none if there's no letter there.
pub fn run_through(grid: Grid, spot: Spot, direction: Direction) -> Run? {
  if not grid.at(spot).is_letter() { return none }
  var next = spot, spots = List<Spot>()
  while grid.at(step(next, direction, -1)).is_letter() { next = step(next, direction, -1) }
  while grid.at(next).is_letter() {
    spots.push(next)
    next = step(next, direction, 1)
  }

  Run { direction, spots, letters: spell(spots.map(it => grid.at(it))) }
}

// Every run of two or more letters, in the order that a crossword numbers them.
pub fn all_runs(grid: Grid) -> List<Run> {
  var runs = List<Run>()
  for spot in grid.spots() {
    for direction in Direction.all {
      if grid.at(step(spot, direction, -1)).is_letter() { continue }
      if run_through(grid, spot, direction) is some(run) and run.spots.size >= 2 { runs.push(run) }
    }
  }

  runs
}

// What would be left of a run if this letter melted: nothing, one piece or two.
pub fn pieces_left(grid: Grid, spot: Spot, direction: Direction) -> List<Run> {
  var after = copy grid
  after.put(spot, :gap)
  [-1, 1].filter_map(side => run_through(after, step(spot, direction, side), direction))
}

pub fn step(spot: Spot, direction: Direction, distance: Int) -> Spot {
  match direction {
    :across => Spot { ..spot, column: spot.column + distance }
    :down => Spot { ..spot, row: spot.row + distance }
  }
}
