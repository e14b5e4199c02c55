import ./helpers { at, grid_of }

fn is_fine(picture: Str) -> Bool { check_grid(grid_of(picture)) }

expect is_fine("STONE") and is_fine("S.ONE") and is_fine("Q#X.Z") and is_fine("...")
expect not is_fine("ST.NE") and not is_fine("ONE.NE") and not is_fine("NE#ONE")

test "columns count as well as rows" {
  expect is_fine("AT NO")
  expect not is_fine("AT OX")
}

fn left(picture: Str, spot: Spot, direction: Direction) -> List<Text> {
  pieces_left(grid_of(picture), spot, direction).map(run => copy run.letters)
}

test "a melt trims a word, splits it or takes its only letter" {
  expect left("STONE.AT", at(0, 0), :across) == ["TONE"]
  expect left("STONE.AT", at(0, 1), :across) == ["S", "ONE"]
  expect left("STONE.AT", at(0, 4), :across) == ["STON"]
  expect left("STONE.AT", at(0, 4), :down) == []
  expect left("B E A R", at(2, 0), :down) == ["BE", "R"]
}

test "a run knows its squares" {
  expect run_through(grid_of(".OX#"), at(0, 2), :across)
    == Run { direction: :across, spots: [at(0, 1), at(0, 2)], letters: "OX" }
  expect run_through(grid_of(".OX#"), at(0, 3), :across) is none
}

expect all_runs(grid_of("CAT.I .T.ON")).map(run => copy run.letters) == ["CAT", "AT", "IN", "ON"]
