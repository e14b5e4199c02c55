import test_tabs { css, wait }
import ./helpers/game_page { message, open_game, pick, score, watch_it }

with test_tabs

test "a hint names the next melt from wherever the player has got to, and costs a star" {
  tab = open_game()
  tab.click("Hint")
  expect message(tab) == "Melt the P in row 1, column 2. That leaves 2 to go."
  game_page.melt(tab, "12 24")
  tab.press("h")
  expect message(tab) == "Melt the D in row 3, column 5. It’s the last one."

  // Reloading doesn't hide the hint.
  tab.reload()
  game_page.melt(tab, "35")
  expect tab.has_text(css(".news"), "3 melts, right on par, with help.")
  expect tab.name_of(css(".news .stars")) == "2 of 3 stars" and tab.is_disabled("Hint")

  tab.click("Start over")
  game_page.melt(tab, "12 24 35")
  expect tab.name_of(css(".news .stars")) == "3 of 3 stars"
}

test "a hint can be cleared by starting over, even before the first melt" {
  tab = open_game()
  tab.click("Hint")
  tab.click("Start over")
  game_page.melt(tab, "12 24 35")
  expect tab.name_of(css(".news .stars")) == "3 of 3 stars"
}

test "a hint says so when the player has gone wrong" {
  tab = open_game("/?dam=15")
  game_page.melt(tab, "15")
  tab.click("Hint")
  expect message(tab).starts_with("There’s no safe way through from here.")
}

test "a hint that finds no way through still costs a star, even after a reload" {
  tab = open_game("/?dam=15")
  game_page.melt(tab, "15")
  tab.click("Hint")
  if each(false, true) { tab.reload() }
  tab.click("Undo")
  game_page.melt(tab, "38 47 45 27 25 23 22 21 31 51 61 71")
  expect tab.has_text(css(".news"), "12 melts, right on par, with help.")
  expect tab.name_of(css(".score .stars")) == "2 of 3 stars"
}

test "the safe order plays from the start, and earns no stars" {
  tab = open_game()
  game_page.melt(tab, "12")
  tab.click("Watch it")
  tab.click("Cancel")
  expect score(tab)[0] == "1"

  watch_it(tab)
  expect score(tab)[0] == "0"
  wait(4s)
  expect message(tab).starts_with("That’s the safe order.") and score(tab)[0] == "3"
  tab.reload()
  expect tab.name_of(css(".score .stars")) == "0 of 3 stars"
}

test "taking over from the safe order earns two stars, even by undoing all of it" {
  tab = open_game()
  watch_it(tab)
  wait(1500ms)
  tab.click("Undo")
  game_page.melt(tab, "12 24 35")
  expect tab.name_of(css(".score .stars")) == "2 of 3 stars"
}

test "any move, or another dam, interrupts the safe order" {
  tab = open_game()
  watch_it(tab)
  wait(1500ms)
  match each(0..5) {
    0 => game_page.melt(tab, "11")
    1 => game_page.melt(tab, "13")
    2 => tab.click("Undo")
    3 => tab.click("Hint")
    else => pick(tab, "Hornet Gap")
  }

  melts = copy score(tab)[0]
  wait(3s)
  expect score(tab)[0] == melts
}

// This takes in all that's said beside the dam, so it also catches an answer that's written by
// hand.
test "with no help, the page gives par and nothing about where the safe order goes" {
  tab = open_game("/?dam=2")
  two_letter_words = tab.texts(css(".shortest .words")).join("")
  beside = tab.screen().lines()[3..].filter(line => line != two_letter_words).join("\n")
  expect beside == """
    Dam 2 of 18
    Hornet Gap
    Melts
    0
    Par
    3
    Best
    (0 of 3 stars)
    A letter where two words cross has to leave real words both across and down.
    [Undo, disabled] [Redo, disabled] [Start over, disabled] [Hint]
    White letters are touching the water. Point at any letter to see what melting it would leave.
    The two-letter words
    [Look up a word]
    This dam has a verified safe order. [Watch it]
    Make it your own. [Edit a copy]
    """
}
