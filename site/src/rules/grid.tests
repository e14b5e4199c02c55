import ./helpers { at, grid_of }

test "a picture is read square by square, and written back" {
  grid = grid_of("~~~ A.# _#^")
  expect grid.width == 3 and grid.height() == 3
  expect grid.spots().map(spot => grid.at(spot))
    == [:lake, :lake, :lake, :letter('A'), :gap, :rock, :valley, :rock, :village]
  expect grid.picture() == "~~~\nA.#\n_#^"
}

test "there is rock all round the grid" {
  grid = grid_of(".")
  expect at(0, 0).neighbors().all(spot => grid.at(spot) == :rock)
}

expect Grid.read("") is none
expect Grid.read("~~ A") is none
expect Grid.read("~~ a.") is none
