import test_tabs { css }
import ../helpers/game_page { melt, open_game, score }

with test_tabs

test "words can be looked up, and typing them doesn't set off the shortcuts" {
  tab = open_game()
  expect tab.texts(css(".shortest .words"))[0].starts_with("AD AH AM AN AS AT AW AX BE BY DO")
  melt(tab, "12")
  tab.click("Look up a word")
  tab.type("Word", " rout")
  expect tab.is_visible("ROUT is in the list.")
  expect tab.texts(css(".matches")) == ["ROUT ROUTE"]
  tab.type("Word", "zr")
  expect tab.is_visible("ZR isn’t in the list.") and tab.texts(css(".matches")) == [""]
  tab.press("escape")
  expect tab.count(css("dialog")) == 0 and score(tab)[0] == "1"
}
