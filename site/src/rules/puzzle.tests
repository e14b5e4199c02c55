import ./helpers { at, dam_of }

fn is_safe(order: List<Spot>) -> Bool {
  Puzzle.verify(dam_of("~~~~~ STONE _###^"), order) is not none
}

test "an order that drains the lake is accepted" {
  expect is_safe([at(1, 0)])
  expect is_safe([at(1, 1), at(1, 0)])
}

test "an order is refused if it stops short, breaks a word, floods the village or runs on" {
  expect not is_safe([])
  expect not is_safe([at(1, 1)])
  expect not is_safe([at(1, 2), at(1, 0)])
  expect not is_safe([at(1, 1), at(1, 4)])
  expect not is_safe([at(1, 0), at(1, 1)])
}

test "a dam that already leaks isn't a puzzle" {
  expect Puzzle.verify(dam_of("~~~ .AT _#^"), []) is none
}
