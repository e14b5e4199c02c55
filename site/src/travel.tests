import test_tabs { css }
import ./playing { melt, message, open_game, score, square }

with test_tabs

test "the next dam is offered once this one is drained, and Back returns" {
  tab = open_game()
  expect tab.address() == "/?dam=1" and not tab.is_visible("Next dam")
  melt(tab, "11 23 34")
  tab.click("Next dam")
  expect tab.address() == "/?dam=2" and tab.is_visible("Hornet Gap")
  expect score(tab)[0] == "0" and tab.is_disabled("Undo")
  expect tab.name_of(square(1, 0)) == "H, wet, row 1, column 1"
  tab.back()
  expect tab.is_visible("First Thaw")
}

test "any dam can be picked from the list" {
  tab = open_game()
  tab.click("Choose a dam")
  expect tab.count(css(".levels button")) == 18
  tab.click(css(".dam", showing: "Blue Lagoon"))
  expect tab.is_visible("Dam 10 of 18") and score(tab)[1] == "9"
  expect tab.count(css("dialog")) == 0 and tab.count(css(".squares button")) == 49
}

test "picking the dam that's open doesn't lose its melts" {
  tab = open_game()
  melt(tab, "11")
  tab.click("Choose a dam")
  tab.click(css(".dam", showing: "First Thaw"))
  expect score(tab)[0] == "1"
}

test "a link to no dam opens the first" { expect open_game("/?dam=99").address() == "/?dam=1" }

test "going to a smaller dam leaves nothing pointing outside it" {
  tab = open_game("/?dam=1")
  tab.click("Choose a dam")
  tab.click(css(".dam", showing: "The Last Lake"))
  melt(tab, "87")
  tab.back()
  expect message(tab).starts_with("Melt a letter")
  tab.press("left")
  expect tab.is_focused(square(4, 4))
}
