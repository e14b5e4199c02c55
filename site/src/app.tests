import test_tabs { css, wait }
import ./helpers/game_page { melt, message, open_game, score, square }

with test_tabs

// The first dam is this, with the village under its first two columns:
//   SPROUT
//   L..M.E
//   A.HIDE
//   BAIT.N

test "a melt lets the water into the gaps behind it, and wets more letters" {
  tab = open_game()
  expect tab.name_of(square(3, 2)) == "Dry gap, row 3, column 2"
  expect tab.name_of(square(2, 4)) == "M, dry, row 2, column 4"
  melt(tab, "12")
  expect tab.name_of(square(1, 2)) == "Water, row 1, column 2"
  expect tab.name_of(square(3, 2)) == "Water, row 3, column 2"
  expect tab.name_of(square(2, 4)) == "M, wet, row 2, column 4"
  expect tab.name_of(square(2, 5)) == "Dry gap, row 2, column 5"
}

test "a refused melt says why, and leaves the letter" {
  tab = open_game()
  melt(tab, "24")
  expect message(tab) == "That M isn’t touching the water yet."
  melt(tab, "13")
  expect message(tab) == "Melting that R would leave SP, which isn’t in the word list."
  melt(tab, "14")
  expect message(tab)
    == "Melting that O would leave SPR, UT and MIT, which aren’t in the word list."
  expect tab.name_of(square(1, 3)) == "R, wet, row 1, column 3"
}

test "a channel to the valley frees the lake" {
  tab = open_game()
  melt(tab, "12 24 35")
  expect message(tab).starts_with("The lake is free")
}

test "a channel to the village floods it, and nothing more melts" {
  tab = open_game()
  melt(tab, "12 42 24")
  expect message(tab).starts_with("The village is flooded")
  expect tab.name_of(square(2, 4)) == "M, wet, row 2, column 4"
}

test "undo and redo step through the melts, and a refused one isn't a step" {
  tab = open_game()
  expect score(tab)[..2] == ["0", "3"] and tab.is_disabled("Undo") and tab.is_disabled("Redo")
  melt(tab, "12 14 42")
  expect score(tab)[0] == "2"
  tab.click("Undo")
  expect score(tab)[0] == "1" and tab.name_of(square(4, 2)) == "A, wet, row 4, column 2"
  tab.click("Redo")
  expect message(tab).starts_with("The village is flooded")
  tab.click("Undo")
  melt(tab, "24")
  expect score(tab)[0] == "2" and tab.is_disabled("Redo")
}

test "starting over freezes everything again" {
  tab = open_game()
  melt(tab, "12 24 13")
  tab.click("Start over")
  expect score(tab)[0] == "0" and not tab.is_disabled("Undo")
  expect tab.name_of(square(2, 2)) == "Dry gap, row 2, column 2"
  expect message(tab).starts_with("Let the lake")
}

test "a double click melts once, and a click on a gap does nothing" {
  tab = open_game()
  tab.double_click(square(1, 2))
  melt(tab, "25")
  expect score(tab)[0] == "1" and message(tab).starts_with("The water has reached")
}

test "a dam can be played by the keyboard alone, whose cursor stops at the edges" {
  tab = open_game()
  for key in "up left right enter down right right space down right enter".words() {
    tab.press(key)
  }

  expect message(tab).starts_with("The lake is free")
  tab.press("z")
  tab.press("ctrl+z")
  tab.press("y")
  expect score(tab)[0] == "2" and tab.is_focused(square(3, 5))
  tab.press("r")
  expect score(tab)[0] == "0"
}

test "the help opens and closes" {
  tab = open_game()
  tab.click("How to play")
  expect tab.has_text(css("dialog"), "come within 2 of it for two")
  tab.click("Close")
  expect tab.count(css("dialog")) == 0
}

test "sound can be turned off, and stays off" {
  tab = open_game()
  tab.click("Turn sound off")
  tab.reload()
  tab.click("Turn sound on")
  expect tab.is_visible("Turn sound off")
}

test "a result can be copied, with a link to its dam" {
  tab = open_game("/?dam=2")
  melt(tab, "13 31 41")
  tab.click("Challenge a friend")
  copied = tab.copied() else ""
  expect copied.starts_with("I drained Hornet Gap: 3 melts, right on par. Can you? http")
  expect copied.ends_with("/?dam=2")
}

test "the largest dam and the main buttons fit on a phone, and take taps" {
  tab = open_game("/?dam=18")
  tab.resize(360, 700)
  wait(1s)
  expect not tab.overflows_horizontally(css("html"))
  corner = tab.bounding_box(square(8, 9))
  expect corner.width >= 30.0 and corner.x + corner.width <= 360.0
  hint = tab.bounding_box("Hint")
  expect hint.y + hint.height <= 700.0
  tab.tap(square(2, 7))
  expect score(tab)[0] == "1"
}

test "nothing that a restless player does breaks the page" {
  set_time_limit(120s)
  open_game("/?dam=3").run_random_steps(60)
}

test "a screen reader is told which squares open onto each side" {
  tab = open_game()
  expect tab.attribute(square(4, 2), "aria-description") == "Opens onto the village"
  expect tab.attribute(square(3, 5), "aria-description") == "Opens onto the valley"
  expect tab.attribute(square(4, 3), "aria-description") is none
}

// This takes in all that's said beside the dam, so it also catches an answer that's written by
// hand.
test "with no help, the page gives par and nothing about where the safe order goes" {
  tab = open_game("/?dam=2")
  two_letter_words = tab.texts(css(".shortest .words")).join("")
  beside = tab.screen().lines()[3..].filter(line => line != two_letter_words).join("\n")
  expect beside == """
    Dam 2 of 18
    Hornet Gap
    Melts
    0
    Par
    3
    Best
    (0 of 3 stars)
    A letter where two words cross has to leave real words both across and down.
    [Undo, disabled] [Redo, disabled] [Start over, disabled] [Hint]
    White letters are touching the water. Point at any letter to see what melting it would leave.
    The two-letter words
    [Look up a word]
    This dam has a verified safe order. [Watch it]
    Make it your own. [Edit a copy]
    """
}
