// Runs of letters, and the rule that each one of two or more is a word.
import ./grid { Grid, Spot, Tile }
import ./words { Edition, contains_added_word, is_word }

pub type Direction = across | down

// Part of a row or a column, up to but not including `to`.
pub data Span { from: Size, to: Size }

// An unbroken stretch of letters, with no letter just before or after it.
pub spec fn is_run(line: [Tile], span: Span) -> Bool {
  span.from < span.to <= line.size
    and (every i in span.from..span.to { line[i].is_letter() })
    and (span.from == 0 or not line[span.from - 1].is_letter())
    and (span.to == line.size or not line[span.to].is_letter())
}

pub spec fn has_only_words(line: [Tile]) -> Bool {
  every span: Span {
    if is_run(line, span) and span.to - span.from >= 2 { is_word(spell(line[span.from..span.to])) }
  }
}

pub spec fn is_crossword(grid: Grid) -> Bool {
  (every row in 0..grid.rows.size { has_only_words(grid.rows[row]) })
    and (every column in 0..grid.width { has_only_words(grid.column(column)) })
}

// The same rule, as it was before any words were added.
pub spec fn was_crossword(grid: Grid) -> Bool {
  (every row in 0..grid.rows.size { has_only_original_words(grid.rows[row]) })
    and (every column in 0..grid.width { has_only_original_words(grid.column(column)) })
}

spec fn has_only_original_words(line: [Tile]) -> Bool {
  every span: Span {
    if is_run(line, span) and span.to - span.from >= 2 {
      Edition.original.has(spell(line[span.from..span.to]))
    }
  }
}

fn runs_in(line: [Tile]) -> List<Span> {
  claim every span: Span { result.has(span) == is_run(line, span) }

  var runs = List<Span>(), from: Size = 0
  for i, tile in line {
    invariant from <= i and (from == 0 or not line[from - 1].is_letter())
    invariant every j in from..i { line[j].is_letter() }
    invariant every span: Span { runs.has(span) == (is_run(line, span) and span.to <= i) }

    if not tile.is_letter() {
      from = i + 1
    } else if i + 1 == line.size or not line[i + 1].is_letter() {
      runs.push(Span { from, to: i + 1 })
    }
  }

  runs
}

pub fn spell(tiles: [Tile]) -> Text { tiles.map(tile => tile.symbol()).utf8_lossy() }

pub fn check_line(line: [Tile]) -> Bool {
  claim result == has_only_words(line)

  runs_in(line).all(span => span.to - span.from < 2 or is_word(spell(line[span.from..span.to])))
}

pub fn check_grid(grid: Grid) -> Bool {
  claim result == is_crossword(grid)

  for row in grid.rows {
    if not check_line(row) { return false }
  }

  for column in 0..grid.width {
    if not check_line(grid.column(column)) { return false }
  }

  true
}

// A run as the player sees it.
pub data Run { direction: Direction, spots: List<Spot>, letters: Text }

// A single letter may stand by itself.
pub fn Run.is_allowed(self) -> Bool { @spots.size < 2 or is_word(@letters) }

// The row or the column that a spot is in.
pub spec fn line_through(grid: Grid, spot: Spot, direction: Direction) -> [Tile] {
  require grid.has(spot)

  if direction == :across { grid.rows[spot.row] } else { grid.column(Size(spot.column)) }
}

// How far along that line the spot is.
pub spec fn offset(spot: Spot, direction: Direction) -> Int {
  if direction == :across { spot.column } else { spot.row }
}

pub spec fn is_in_line(a: Spot, b: Spot, direction: Direction) -> Bool {
  if direction == :across { a.row == b.row } else { a.column == b.column }
}

// Whether this has the squares and the spelling of a whole run, and `spot` is one of them.
pub spec fn Run.is_run_through(self, grid: Grid, spot: Spot) -> Bool {
  if not grid.has(spot) or @spots.is_empty() or not grid.has(@spots[0]) { return false }
  line = line_through(grid, spot, @direction)
  from = offset(@spots[0], @direction)
  to = from + @spots.size
  from <= offset(spot, @direction) < to <= line.size
    and (every i, member in @spots {
      is_in_line(member, spot, @direction) and offset(member, @direction) == from + i
    })
    and is_run(line, Span { from: Size(from), to: Size(to) })
    and @letters == spell(line[from..to])
}

// The run that has this spot in it, or none if there's no letter there.
pub fn run_through(grid: Grid, spot: Spot, direction: Direction) -> Run? {
  claim (result is not none) == grid.at(spot).is_letter()
  claim if result is some(run) {
    run.direction == direction and run.is_run_through(grid, spot)
  }

  if not grid.at(spot).is_letter() { return none }
  var next = spot, spots = List<Spot>()
  spec line = line_through(grid, spot, direction)
  while grid.at(step(next, direction, -1)).is_letter() {
    invariant every i in offset(next, direction)..=offset(spot, direction) { line[i].is_letter() }

    next = step(next, direction, -1)
  }

  spec from = offset(next, direction)
  while grid.at(next).is_letter() {
    invariant is_in_line(next, spot, direction)
    invariant offset(next, direction) == from + spots.size <= line.size
    invariant every i in from..from + spots.size { line[i].is_letter() }
    invariant every i, member in spots {
      is_in_line(member, spot, direction) and offset(member, direction) == from + i
    }

    spots.push(next)
    next = step(next, direction, 1)
  }

  tiles = spots.map(it => grid.at(it))
  prove tiles == line[from..from + spots.size]
  Run { direction, spots, letters: spell(tiles) }
}

// Every run of two or more letters, in the order that a crossword numbers them.
pub fn all_runs(grid: Grid) -> List<Run> {
  var runs = List<Run>()
  for spot in grid.spots() {
    for direction in Direction.all {
      if grid.at(step(spot, direction, -1)).is_letter() { continue }
      if run_through(grid, spot, direction) is some(run) and run.spots.size >= 2 { runs.push(run) }
    }
  }

  runs
}

// Whether the original list allowed this grid too, and the added words may give it new melts.
pub fn is_loosened_by_added_words(grid: Grid) -> Bool {
  runs = all_runs(grid)
  runs.all(run => Edition.original.has(run.letters))
    and runs.any(run => contains_added_word(run.letters))
}

// What would be left of a run if this letter melted: nothing, one piece or two.
pub fn pieces_left(grid: Grid, spot: Spot, direction: Direction) -> List<Run> {
  require grid.has(spot)

  // They're the runs that would be left on each side of the gap.
  spec sides = [step(spot, direction, -1), step(spot, direction, 1)]
  claim result.size == sides.count(side => grid.at(side).is_letter())
  claim every run in result {
    run.direction == direction
      and any side in sides { run.is_run_through(grid.with_gap(spot), side) }
  }

  claim every side in sides {
    if grid.at(side).is_letter() {
      any run in result { run.is_run_through(grid.with_gap(spot), side) }
    }
  }

  // They're all allowed exactly when the line that's left has only words.
  claim if has_only_words(line_through(grid, spot, direction)) {
    result.all(run => run.is_allowed())
      == has_only_words(line_through(grid.with_gap(spot), spot, direction))
  }

  after = grid.with_gap(spot)
  [-1, 1].filter_map(side => run_through(after, step(spot, direction, side), direction))
}

pub fn step(spot: Spot, direction: Direction, distance: Int) -> Spot {
  claim is_in_line(result, spot, direction)
  claim offset(result, direction) == offset(spot, direction) + distance

  match direction {
    :across => Spot { ..spot, column: spot.column + distance }
    :down => Spot { ..spot, row: spot.row + distance }
  }
}
