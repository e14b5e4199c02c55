// The added words count like any others. These lean on ASTERN, HAPPY, BIRTHDAY, PATTER and UNLIT.
import test_tabs { css, wait }
import ./helpers/game_page { best, melt, message, open_game, score, square, wait_for_dam, watch_it }
import ./helpers/workshop_page { final_verdict, open_workshop, type_at }
import ./rules/words { thirty }

with test_tabs

test "each added word can be looked up, and no other form of one" {
  set_time_limit(120s)
  tab = open_game()
  tab.click("Look up a word")
  expect tab.is_visible("The list has 4,413 words.")
  for word in thirty.words() {
    tab.type("Word", word.lower_ascii())
    expect tab.is_visible("{word} is in the list.")
  }

  for word in ["ZEBRAS", "MINERS", "ARRANT"] {
    tab.type("Word", word)
    expect tab.is_visible("{word} isn’t in the list.")
  }

  tab.type("Word", "cross")
  expect tab.texts(css(".matches")) == ["CROSS CROSSWORD"]
  tab.type("Word", "lad")
  expect tab.texts(css(".matches")) == ["LAD LADE LADS LADY LADEN LADLE LADDER"]
}

test "a melt may leave an added word, and a hint goes on from it" {
  set_time_limit(120s)
  tab = open_game("/?dam=11")
  expect score(tab)[1] == "9"
  tab.hover(square(1, 7))
  expect tab.texts(css(".allowed")) == ["ASTERN"] and tab.count(css(".broken")) == 0
  melt(tab, "17")
  expect score(tab)[0] == "1"
  tab.click("Hint")
  expect message(tab).starts_with("Melt the ") and message(tab).ends_with("That leaves 8 to go.")
}

test "a dam can be made of nine-letter words, and won" {
  set_time_limit(120s)
  tab = open_game()
  open_workshop(tab)
  for button in ["9 columns", "3 rows", "Left", "Spur in column 6"] { tab.click(button) }
  type_at(tab, 1, 1, "waterfall")
  type_at(tab, 3, 1, "snowflake")
  expect final_verdict(tab) == "It’s ready, with par 2."
  tab.click("Spur in column 5")
  expect final_verdict(tab) == "It’s ready, with par 3."
  tab.click("Play")
  wait_for_dam(tab)
  melt(tab, "16 35 31")
  expect best(tab) == "3 of 3 stars"
}

test "a link to a dam that's made of added words opens, and can be won" {
  set_time_limit(120s)
  tab = open_game("/?dam=own-HAPPY.ART-.....A...-BIRTHDAY.-R8")
  expect score(tab)[1] == "1"
  melt(tab, "18")
  expect best(tab) == "3 of 3 stars"
}

test "an added word can give a dam its only safe order, and an unlisted one is still refused" {
  set_time_limit(120s)
  tab = open_game("/?dam=own-WARRANT-.......-PATTERN-R6")
  expect score(tab)[1] == "2"
  melt(tab, "11")
  expect message(tab) == "Melting that W would leave ARRANT, which isn’t in the word list."
  melt(tab, "14 37")
  expect best(tab) == "3 of 3 stars"
}

test "an added word can lower a par, and shorten the safe order" {
  set_time_limit(120s)
  tab = open_game("/?dam=own-PLANET-......-SUNLIT-L4")
  expect score(tab)[1] == "2"
  watch_it(tab)
  wait(4s)
  expect message(tab).starts_with("That’s the safe order.") and score(tab)[0] == "2"
  tab.click("Start over")
  melt(tab, "16 31")
  expect tab.has_text(css(".news"), "2 melts, right on par.") and best(tab) == "3 of 3 stars"
}
