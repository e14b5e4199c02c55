// Starting over as a step of the game's history, on the page.
import test_tabs { css }
import ./playing { melt, open_game, score }

with test_tabs

// On the second dam, whose par is 3, the N drains the lake after the two Rs.
const two_rs = "12 30"
const the_n = "40"

test "Undo brings back the melts that the R key cleared, even if it was pressed twice" {
  tab = open_game("/?dam=2")
  melt(tab, two_rs)
  tab.press("r")
  tab.press("r")
  expect score(tab)[0] == "0"
  tab.press("z")
  expect score(tab)[0] == "2"
  melt(tab, the_n)
  expect tab.has_text(css(".news"), "3 melts, right on par.")
  expect tab.name_of(css(".news .stars")) == "3 of 3 stars"
}
