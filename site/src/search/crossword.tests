import random
import ../rules/helpers { at, grid_of }
import ../rules/runs { check_grid }

const empty = "~~~~~~~ ....... ....... ....... ....... ...#... ___#^^^"

test "filling and thawing leave only everyday words, and touch nothing but the gaps" (seed: u16) {
  var rng = random.new(seed), grid = grid_of(empty)
  fill(edit grid, edit rng, 600)
  expect check_grid(grid) and not all_runs(grid).is_empty()
  expect all_runs(grid).all(run => building_words.has(run.letters))

  thawed = thaw(grid, at(3, 3))
  expect check_grid(thawed) and thawed.at(at(3, 3)) == :gap
  for spot in grid.spots() {
    expect thawed.at(spot) == grid.at(spot) or thawed.at(spot) == :gap
    expect grid.at(spot) == grid_of(empty).at(spot) or grid_of(empty).at(spot) == :gap
  }
}

test "thawing keeps the words that are far enough away" {
  expect thaw(grid_of("STONE E...A A...R"), at(2, 4)) == grid_of("STONE E.... A....")
}
