import test_tabs
import ./playing { melt, message, open_game, square }

with test_tabs

// The first dam is this, with the village under its first two columns:
//   SPROUT
//   L..M.E
//   A.HIDE
//   BAIT.N

test "a melt lets the water into the gaps behind it, and wets more letters" {
  tab = open_game()
  expect tab.name_of(square(3, 1)) == "Dry gap, row 3, column 2"
  expect tab.name_of(square(2, 3)) == "M, dry, row 2, column 4"
  melt(tab, "11")
  expect tab.name_of(square(1, 1)) == "Water, row 1, column 2"
  expect tab.name_of(square(3, 1)) == "Water, row 3, column 2"
  expect tab.name_of(square(2, 3)) == "M, wet, row 2, column 4"
  expect tab.name_of(square(2, 4)) == "Dry gap, row 2, column 5"
}

test "a refused melt says why, and leaves the letter" {
  tab = open_game()
  melt(tab, "23")
  expect message(tab) == "That M isn’t touching the water yet."
  melt(tab, "12")
  expect message(tab) == "Melting that R would leave SP, which isn’t in the word list."
  melt(tab, "13")
  expect message(tab)
    == "Melting that O would leave SPR, UT and MIT, which aren’t in the word list."
  expect tab.name_of(square(1, 2)) == "R, wet, row 1, column 3"
}

test "a channel to the valley frees the lake" {
  tab = open_game()
  melt(tab, "11 23 34")
  expect message(tab).starts_with("The lake is free")
}

test "a channel to the village floods it, and nothing more melts" {
  tab = open_game()
  melt(tab, "11 41 23")
  expect message(tab).starts_with("The village is flooded")
  expect tab.name_of(square(2, 3)) == "M, wet, row 2, column 4"
}
