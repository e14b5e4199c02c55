import test_tabs { css }
import ../helpers/game_page { melt, open_game, square }

with test_tabs

test "pointing at a letter shows what its row and its column would be left with" {
  tab = open_game()
  tab.hover(square(3, 4))
  expect tab.texts(css(".preview h3")) == ["Once wet, this I would leave"]
  expect tab.texts(css(".pieces")) == ["Across H DE", "Down OM T"]
  expect tab.texts(css(".allowed")) == ["H", "T"] and tab.texts(css(".broken")) == ["DE", "OM"]

  tab.hover(square(1, 2))
  expect tab.texts(css(".preview h3")) == ["Melting this P would leave"]
  expect tab.texts(css(".pieces")) == ["Across S ROUT", "Down nothing"]

  // There's nothing to say about the gap that it leaves.
  melt(tab, "12")
  expect tab.count(css(".pieces")) == 0
}

test "a finger that's refused is shown why" {
  tab = open_game()
  tab.tap(square(1, 3))
  expect tab.texts(css(".broken")) == ["SP"]
}
