// The stars that a game earns.
import test_tabs { css }
import ./helpers/game_page { best, melt, open_game }

with test_tabs

test "stars go by the number of melts, and the best are kept" {
  tab = open_game()
  expect best(tab) == "0 of 3 stars"
  melt(tab, "12 11 31 21 24 35")
  expect best(tab) == "1 of 3 stars" and tab.has_text(css(".news"), "6 melts, 3 over par.")
  tab.click("Start over")
  melt(tab, "12 24 35")
  expect best(tab) == "3 of 3 stars" and tab.has_text(css(".news"), "3 melts, right on par.")
  tab.click("Start over")
  melt(tab, "12 11 24 35")
  expect tab.name_of(css(".news .stars")) == "2 of 3 stars" and best(tab) == "3 of 3 stars"

  tab.reload()
  tab.click("Dams")
  expect tab.name_of(css(".levels li:nth-child(1) .stars")) == "3 of 3 stars"
  expect tab.name_of(css(".levels li:nth-child(2) .stars")) == "0 of 3 stars"
}

test "a flooded village earns nothing" {
  tab = open_game()
  melt(tab, "12 42")
  expect best(tab) == "0 of 3 stars" and not tab.is_visible("Next dam")
}
