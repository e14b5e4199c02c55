// Makes new dams. It fills a grid with words, and then keeps thawing and refilling a patch of it,
// holding on to each change that makes a better puzzle. It goes by the original word list until the
// squares are settled, so that adding a word never changes the dam that a link leads to.
import random { Rng }
import ../rules/dam { Dam }
import ../rules/grid { Grid, Spot }
import ../rules/puzzle { Puzzle }
import ../rules/runs { all_runs }
import ./crossword
import ./model { Model }
import ./solver { solve }

// The size of the ice, and the par to aim for.
pub data Recipe { width: Size, height: Size, par: Int }

data Candidate { grid: Grid, puzzle: Puzzle?, score: Int }

// The work is done a round at a time, so that a page can go on drawing.
pub type Freezer { recipe: Recipe, rng: Rng, best: Candidate, rounds: Int = 0 }

const usual_rounds = 250
const solver_patience = 1500
const final_patience = 20_000
const worst_score = -1000

// The same recipe and seed always give the same dam.
pub fn Freezer.new(recipe: Recipe, seed: Int) -> Freezer {
  var rng = random.new(seed)
  grid = empty_grid(recipe, edit rng)
  Freezer { recipe, rng, best: Candidate { grid, puzzle: none, score: worst_score } }
}

// Returns the dam once it's ready.
pub fn Freezer.work(edit self) -> Puzzle? {
  center = Spot { row: 1 + @rng.below(@recipe.height), column: @rng.below(@recipe.width) }
  var grid = crossword.thaw(@best.grid, center)
  crossword.fill(edit grid, edit @rng, @recipe.width * @recipe.height * 16)
  candidate = judge(grid, @recipe)
  if candidate.score >= @best.score { @best = candidate }
  @rounds += 1
  if @rounds < usual_rounds { none } else { with_current_par(try @best.puzzle) }
}

// An added word may have opened a shorter way.
fn with_current_par(puzzle: Puzzle) -> Puzzle {
  match solve(puzzle.dam, final_patience) {
    :found(order) if order.size < puzzle.par() and Puzzle.verify(puzzle.dam, order) is some(it) =>
      it
    :found(_) | :impossible | :gave_up => copy puzzle
  }
}

// From 0 to 1. Now and then a dam takes some more rounds after this has reached 1.
pub fn Freezer.progress(self) -> F64 { min(F64(@rounds) / F64(usual_rounds), 1.0) }

// The valley is at one side, and a spur of rock divides it from the village.
fn empty_grid(recipe: Recipe, edit rng: Rng) -> Grid {
  valley_width = recipe.width / 3 + rng.below(2)
  var foot = "_".repeat(valley_width) + "#" + "^".repeat(recipe.width - valley_width - 1)
  if rng.chance(0.5) { foot = foot.bytes.reversed().utf8_lossy() }
  ice = (".".repeat(recipe.width) + " ").repeat(recipe.height)
  Grid.read("{"~".repeat(recipe.width)} {ice} {foot}") else panic("the rows are all one width")
}

fn judge(take grid: Grid, recipe: Recipe) -> Candidate {
  puzzle = solved(grid)
  score = if puzzle is some(it) { interest(it, recipe) + looks(grid) } else { worst_score }
  Candidate { grid, puzzle, score }
}

fn solved(grid: Grid) -> Puzzle? {
  dam = try Dam.of(grid)
  :found(order) = solve(dam, solver_patience, edition: :original) else return none
  Puzzle.verify(dam, order)
}

// A good dam has the par that was asked for, needs some letters melted only to loosen others, and
// would be quicker to open on the village's side.
fn interest(puzzle: Puzzle, recipe: Recipe) -> Int {
  par = Int(puzzle.par())
  detours = min(par - Model(puzzle.dam, :original).fewest_to_cross(), recipe.par / 2)
  temptation = if has_easier_way_out(puzzle) { 30 } else { 0 }
  temptation + detours * 8 - (par - recipe.par).abs() * 16
}

fn has_easier_way_out(puzzle: Puzzle) -> Bool {
  careless = solved(Grid.read(puzzle.dam.grid.picture().replace("^", "_")) else return false)
  careless is some(it) and it.par() < puzzle.par()
}

// A handsome dam is full of letters, has long words, and doesn't repeat itself.
fn looks(grid: Grid) -> Int {
  letters = grid.spots().count(spot => grid.at(spot).is_letter())
  words = all_runs(grid).map(run => copy run.letters)
  repeats = words.size - Set.of(words).size
  letters * 3 + words.sum(word => min(Int(word.size), 5) - 3) - repeats * 12
}
