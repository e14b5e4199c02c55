fn freeze(recipe: Recipe, seed: Int) -> Puzzle {
  var freezer = Freezer(recipe, seed)
  for _ in 0..2 * usual_rounds {
    if freezer.work() is some(puzzle) { return puzzle }
  }

  panic("no dam came of seed {seed}")
}

const small = Recipe { width: 6, height: 5, par: 5 }

test "a new dam has the size that was asked for, and about the par" {
  seed = each(0..10)
  puzzle = freeze(small, seed)
  grid = puzzle.dam.grid
  expect grid.width == 6 and grid.height() == 7
  expect 4 <= puzzle.par() <= 6
  expect grid.rows[0].all(tile => tile == :lake)
  expect grid.rows[6].has(:valley) and grid.rows[6].has(:village)
}

test "a seed always gives the same dam, and another seed gives another" {
  expect freeze(small, 1) == freeze(small, 1)
  expect freeze(small, 1) != freeze(small, 2)
}
