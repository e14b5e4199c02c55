import ../campaign { levels }

test "following the hints drains every dam of the campaign on par" {
  for level in levels {
    var dam = copy level.puzzle.dam
    while advise(dam) is :follow(order) { dam.melt(order[0]) }
    expect dam.outcome() == :drained and dam.melted.size == level.puzzle.par()
  }
}

test "a melt that's allowed can still be a dead end" {
  var dam = copy levels[14].puzzle.dam
  dam.melt(Spot { row: 1, column: 4 })
  expect dam.outcome() == :holding and advise(dam) == :dead_end
}
