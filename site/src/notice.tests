import ./rules/helpers { dam_of }

test "the player is told when nothing at all can melt" {
  expect Notice.nothing.text(dam_of("~~~~ CART __#^")) is none
  expect Notice.nothing.text(dam_of("~~~~ QUIZ __#^"))
    == "No letter can melt now. Undo, or start over."
}
