import ./helpers { at, grid_of }

// Draws the grid with an `o` wherever the flood is.
fn flooded(picture: Str, source: Tile) -> Text {
  grid = grid_of(picture)
  reach = flood(grid, source)
  symbols = grid.spots().map(spot => if reach.has(spot) { u8('o') } else { grid.at(spot).symbol() })
  symbols.chunks(grid.width).map(row => row.utf8_lossy()).join(" ")
}

test "water doesn't pass between corners" {
  expect flooded("~~~ .A# B.. ___", :lake) == "ooo oA# B.. ___"
}

test "water goes sideways and back up" {
  expect flooded("~~~ .A# .#. ... ###", :lake) == "ooo oA# o#o ooo ###"
}

test "water doesn't wrap round from one side to the other" {
  expect flooded("~~~ AB. .C# _#^", :lake) == "ooo ABo .C# _#^"
}

test "the gaps that lead to the village can be found in the same way" {
  expect flooded("~~~ .AB .#. _#^", :village) == "~~~ .AB .#o _#o"
}

test "each spot knows how far the water came" {
  reach = flood(grid_of("~~ .A .."), :lake)
  expect [at(0, 1), at(1, 0), at(2, 0), at(2, 1)].map(spot => reach.get(spot) else -1)
    == [0, 1, 2, 3]
}
