// A dam in play, and the one move that there is.
import ./grid { Grid, Spot, share_an_edge }
import ./runs { Direction, Run, check_grid, check_line, is_crossword, pieces_left, was_crossword }
import ./water { Reach, flood, is_flood }
import ./words { is_word }

pub type Outcome = holding | drained | flooded

// Why a square can't be melted.
pub type Refusal = finished | not_a_letter | dry | breaks_a_word

pub type Dam { pub readonly grid: Grid, pub readonly water: Reach, pub readonly melted: List<Spot> }
  // Every run of two or more letters is in the word list.
  claim is_crossword(@grid)
  // The water is in exactly the gaps that are connected to the lake.
  claim is_flood(@grid, :lake, @water)

// Returns none if some run in the grid isn't a word.
pub fn Dam.of(take grid: Grid) -> Dam? {
  claim (result is not none) == is_crossword(grid)
  claim if result is some(dam) { dam.grid == grid and dam.melted.is_empty() }

  if not check_grid(grid) { return none }
  Dam { water: flood(grid, :lake), grid, melted: [] }
}

pub spec fn Dam.has_wet(self, ground: grid.Tile) -> Bool {
  any spot, _ in @water { @grid.at(spot) == ground }
}

// Water that gets to the valley and the village at once still floods the village.
pub fn Dam.outcome(self) -> Outcome {
  claim (result == :flooded) == @has_wet(:village)
  claim (result == :drained) == (@has_wet(:valley) and not @has_wet(:village))

  if @water.any((spot, _) => @grid.at(spot) == :village) { return :flooded }
  if @water.any((spot, _) => @grid.at(spot) == :valley) { :drained } else { :holding }
}

pub fn Dam.touches_water(self, spot: Spot) -> Bool {
  claim result == any wet, _ in @water { share_an_edge(spot, wet) }

  spot.neighbors().any(neighbor => @water.has(neighbor))
}

pub spec fn Dam.allows(self, spot: Spot) -> Bool {
  @outcome() == :holding
    and @grid.at(spot).is_letter()
    and (any wet, _ in @water { share_an_edge(spot, wet) })
    and is_crossword(@grid.with_gap(spot))
}

// Only the letter's own row and column are checked, since no other can change.
pub fn Dam.refusal(self, spot: Spot) -> Refusal? {
  claim (result is none) == @allows(spot)

  // The reason is the first of these that applies.
  spec is_on = not @has_wet(:valley) and not @has_wet(:village)
  spec is_letter = @grid.at(spot) is :letter(_)
  spec is_wet = any wet, _ in @water { share_an_edge(spot, wet) }
  claim (result == :finished) == not is_on
  claim (result == :not_a_letter) == (is_on and not is_letter)
  claim (result == :dry) == (is_on and is_letter and not is_wet)
  claim (result == :breaks_a_word)
    == (is_on and is_letter and is_wet and not is_crossword(@grid.with_gap(spot)))

  if @outcome() != :holding { return :finished }
  if not @grid.at(spot).is_letter() { return :not_a_letter }
  if not @touches_water(spot) { return :dry }
  after = @grid.with_gap(spot)
  is_sound = check_line(after.rows[spot.row]) and check_line(after.column(Size(spot.column)))
  if is_sound { none } else { :breaks_a_word }
}

// A melt that the original list allowed is never refused.
pub proof fn old_melts_are_still_allowed(dam: Dam, spot: Spot) {
  require dam.outcome() == :holding and dam.grid.at(spot).is_letter() and dam.touches_water(spot)
  claim if was_crossword(dam.grid.with_gap(spot)) { dam.allows(spot) }
}

// The pieces that would be left by melting this letter, and aren't words. The preview marks these,
// and a refusal names them.
pub fn Dam.broken_pieces(self, spot: Spot) -> List<Run> {
  require @grid.has(spot)
  claim every run in result { run.spots.size >= 2 and not is_word(run.letters) }

  // They agree with the melt itself, which goes by `check_line`.
  claim result.is_empty() == is_crossword(@grid.with_gap(spot))
  claim if @refusal(spot) is none { result.is_empty() }
  claim if @refusal(spot) == :breaks_a_word { not result.is_empty() }

  pieces = pieces_left(@grid, spot, :across) + pieces_left(@grid, spot, :down)
  pieces.filter(run => not run.is_allowed())
}

pub fn Dam.melt(edit self, spot: Spot) fails Refusal {
  claim succeeds == (old self).allows(spot)
  claim if fails { identical(self, old self) } else { @melted == old @melted + [spot] }
  claim if fails reason { (old self).refusal(spot) == reason }

  // One letter becomes a gap, and nothing else changes.
  claim if succeeds {
    every other: Spot {
      @grid.at(other) == if other == spot { :gap } else { (old @grid).at(other) }
    }
  }

  claim if succeeds { @is_one_melt_after(old self) }

  // Nobody can go on melting once the village is under water.
  claim if (old self).has_wet(:village) { fails }

  if @refusal(spot) is some(reason) { fail reason }
  @grid = @grid.with_gap(spot)
  @water = flood(@grid, :lake)
  @melted.push(spot)
}

// Whether this dam is `start` after its further listed melts, each of which was allowed in its
// turn.
pub spec fn Dam.follows_from(self, start: Dam) -> Bool {
  decreases @melted.size

  identical(self, start) or any before: Dam {
    before.melted.size < @melted.size and @is_one_melt_after(before) and before.follows_from(start)
  }
}

pub spec fn Dam.is_one_melt_after(self, before: Dam) -> Bool {
  spot = @melted.last() else return false
  before.allows(spot) and @melted == before.melted + [spot] and every other: Spot {
    @grid.at(other) == if other == spot { :gap } else { before.grid.at(other) }
  }
}
