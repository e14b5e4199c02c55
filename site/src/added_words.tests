// The added words count like any others. These lean on ASTERN, HAPPY, BIRTHDAY, PATTER and UNLIT.
import test_tabs { css, wait }
import ./helpers/game_page { best, melt, message, open_game, score, square, watch_it }

with test_tabs

test "a melt may leave an added word, and a hint goes on from it" {
  set_time_limit(120s)
  tab = open_game("/?dam=11")
  expect score(tab)[1] == "9"
  tab.hover(square(1, 7))
  expect tab.texts(css(".allowed")) == ["ASTERN"] and tab.count(css(".broken")) == 0
  melt(tab, "17")
  expect score(tab)[0] == "1"
  tab.click("Hint")
  expect message(tab).starts_with("Melt the ") and message(tab).ends_with("That leaves 8 to go.")
}

test "a link to a dam that's made of added words opens, and can be won" {
  set_time_limit(120s)
  tab = open_game("/?dam=own-HAPPY.ART-.....A...-BIRTHDAY.-R8")
  expect score(tab)[1] == "1"
  melt(tab, "18")
  expect best(tab) == "3 of 3 stars"
}

test "an added word can give a dam its only safe order, and an unlisted one is still refused" {
  set_time_limit(120s)
  tab = open_game("/?dam=own-WARRANT-.......-PATTERN-R6")
  expect score(tab)[1] == "2"
  melt(tab, "11")
  expect message(tab) == "Melting that W would leave ARRANT, which isn’t in the word list."
  melt(tab, "14 37")
  expect best(tab) == "3 of 3 stars"
}

test "an added word can lower a par, and shorten the safe order" {
  set_time_limit(120s)
  tab = open_game("/?dam=own-PLANET-......-SUNLIT-L4")
  expect score(tab)[1] == "2"
  watch_it(tab)
  wait(4s)
  expect message(tab).starts_with("That’s the safe order.") and score(tab)[0] == "2"
  tab.click("Start over")
  melt(tab, "16 31")
  expect tab.has_text(css(".news"), "2 melts, right on par.") and best(tab) == "3 of 3 stars"
}
