import test_tabs { css }
import ../helpers/game_page { melt, open_game, score }
import ../rules/words { thirty }

with test_tabs

test "words can be looked up, and typing them doesn't set off the shortcuts" {
  tab = open_game()
  expect tab.texts(css(".shortest .words"))[0].starts_with("AD AH AM AN AS AT AW AX BE BY DO")
  melt(tab, "12")
  tab.click("Look up a word")
  tab.type("Word", " rout")
  expect tab.is_visible("ROUT is in the list.")
  expect tab.texts(css(".matches")) == ["ROUT ROUTE"]
  tab.type("Word", "zr")
  expect tab.is_visible("ZR isn’t in the list.") and tab.texts(css(".matches")) == [""]
  tab.press("escape")
  expect tab.count(css("dialog")) == 0 and score(tab)[0] == "1"
}

test "each added word can be looked up, and no other form of one" {
  set_time_limit(120s)
  tab = open_game()
  tab.click("Look up a word")
  expect tab.is_visible("The list has 4,413 words.")
  for word in thirty.words() {
    tab.type("Word", word.lower_ascii())
    expect tab.is_visible("{word} is in the list.")
  }

  for word in ["ZEBRAS", "MINERS", "ARRANT"] {
    tab.type("Word", word)
    expect tab.is_visible("{word} isn’t in the list.")
  }

  tab.type("Word", "cross")
  expect tab.texts(css(".matches")) == ["CROSS CROSSWORD"]
  tab.type("Word", "lad")
  expect tab.texts(css(".matches")) == ["LAD LADE LADS LADY LADEN LADLE LADDER"]
}

test "a single letter may stand alone, and only the first 120 of its words are listed" {
  tab = open_game()
  tab.click("Look up a word")
  tab.type("Word", "s")
  expect tab.is_visible("A single letter may always stand alone.")
  (words, rest) = tab.texts(css(".matches"))[0].cut_text(" and ")
  expect words.words().list().size == 120 and rest == "419 more"
}
