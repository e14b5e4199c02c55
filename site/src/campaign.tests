import ./rules/helpers { at }
import ./search/plain_search { plain_fewest_melts }
import ./search/solver { solve }

expect levels.map(level => level.puzzle.par())
  == [3, 3, 4, 5, 5, 6, 7, 7, 8, 9, 9, 10, 10, 11, 12, 12, 14, 14]

test "no dam can be drained in fewer melts than its par, by trying every melt" {
  set_time_limit(120s)
  puzzle = levels[each(0..levels.size)].puzzle
  expect plain_fewest_melts(puzzle.dam) == puzzle.par()
}

test "the solver finds each dam's par" {
  for level in levels {
    expect solve(level.puzzle.dam, 100_000) is :found(order) and order.size == level.puzzle.par()
  }
}

test "the first tip suggests a melt that's on the safe order" {
  puzzle = levels[0].puzzle
  expect puzzle.dam.grid.at(at(1, 1)) == :letter('P')
  expect puzzle.answer() == [at(1, 1), at(2, 3), at(3, 4)]
}

// The picture is drawn on this understanding.
test "every dam has the lake along its top, and the valley and the village along its foot" {
  for level in levels {
    rows = level.puzzle.dam.grid.rows
    foot = rows[rows.size - 1]
    expect rows[0].all(tile => tile == :lake)
    expect foot.has(:valley) and foot.has(:village)
    expect rows[1..rows.size - 1].all(row => row.all(tile => tile is :letter(_) | :gap))
  }
}
