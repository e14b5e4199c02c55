import ./helpers { at, dam_of, grid_of }

// The valley is under the S, and the village is under the E.
const stone = "~~~~~ STONE _###^"

test "a melt that leaves words opens a gap, and the water comes in" {
  var dam = dam_of(stone)
  dam.melt(at(1, 1))
  expect dam.grid == grid_of("~~~~~ S.ONE _###^")
  expect dam.water.has(at(1, 1)) and dam.outcome() == :holding
  dam.melt(at(1, 0))
  expect dam.outcome() == :drained and dam.melted == [at(1, 1), at(1, 0)]
}

test "a melt is refused if its row would be left with something that isn't a word" {
  var dam = dam_of(stone)
  expect dam.melt(at(1, 2)) fails Refusal.breaks_a_word
  expect dam == dam_of(stone)
}

test "the column is checked too" {
  expect dam_of("~~ AT .E .A _#").refusal(at(1, 1)) == :breaks_a_word
  expect dam_of("~~ AT .O .N _#").refusal(at(1, 1)) is none
}

test "a letter that only meets the water at a corner, or touches a dry gap, can't melt" {
  expect dam_of("~~ .# #A _.").refusal(at(2, 1)) == :dry
}

test "only letters melt" {
  dam = dam_of("~~~ #.A ##_")
  for spot in [at(0, 0), at(1, 0), at(1, 1), at(2, 2), at(-1, 0), at(1, 3)] {
    expect dam.refusal(spot) == :not_a_letter
  }
}

test "water that gets to both sides at once floods the village, and ends the game" {
  var dam = dam_of("~~~ #AT ..# ... _#^")
  dam.melt(at(1, 1))
  expect dam.outcome() == :flooded
  expect dam.refusal(at(1, 2)) == :finished
}

expect Dam.of(grid_of("~~ ST __")) is none
