import ../campaign { levels }
import ./plain_search { all_positions }

test "following the hints drains every dam of the campaign on par" {
  for level in levels {
    var dam = copy level.puzzle.dam
    while advise(dam) is :follow(order) { dam.melt(order[0]) }
    expect dam.outcome() == :drained and dam.melted.size == level.puzzle.par()
  }
}

test "a melt that's allowed can still be a dead end" {
  var dam = copy levels[14].puzzle.dam
  dam.melt(Spot { row: 1, column: 4 })
  expect dam.outcome() == :holding and advise(dam) == :dead_end
}

// Some dams have hundreds of thousands of positions. These have fewer, and the last four of them
// have dead ends.
test "a hint is a shortest way on, and says that there's none only at a dead end" {
  set_time_limit(120s)
  (number, dead_ends) =
    each((1, 0), (2, 0), (4, 0), (18, 0), (7, 24), (9, 210), (10, 90), (15, 396))
  dam = levels[number - 1].puzzle.dam
  positions = all_positions(dam).filter(position => position.dam.outcome() == :holding)
  expect positions.count(position => position.melts_left is none) == dead_ends

  // Every dead end is tried, and 300 or so of the rest.
  stride = positions.size / 300 + 1
  for i, position in positions {
    if position.melts_left is none {
      expect advise(position.dam) == :dead_end
    } else if i % stride == 0 {
      expect advise(position.dam) is :follow(order) and position.melts_left == order.size
    }
  }
}
