// Starting over as a step of the game's history, on the page.
import test_tabs { BrowserTab, css }
import ./helpers/game_page { best, melt, message, open_game, pick, score, square, watch_to_the_end }

with test_tabs

// On the second dam, whose par is 3, the N drains the lake after the two Rs.
const two_rs = "13 31"
const the_n = "41"
const the_e = "15"

// Presses a button several times, and lists the number of melts after each.
fn melts_after(tab: BrowserTab, button: Str, times: Size) -> List<Text> {
  List.filled_by(times, _ => {
    tab.click(button)
    copy score(tab)[0]
  })
}

fn expect_a_win_with_help(tab: BrowserTab) {
  expect tab.has_text(css(".news"), "3 melts, right on par, with help.")
  expect tab.name_of(css(".news .stars")) == "2 of 3 stars" and best(tab) == "2 of 3 stars"
}

test "Undo brings back the melts that the R key cleared, even if it was pressed twice" {
  tab = open_game("/?dam=2")
  melt(tab, two_rs)
  tab.press("r")
  tab.press("r")
  expect score(tab)[0] == "0"
  tab.press("z")
  expect score(tab)[0] == "2"
  melt(tab, the_n)
  expect tab.has_text(css(".news"), "3 melts, right on par.")
  expect tab.name_of(css(".news .stars")) == "3 of 3 stars"
}

test "melts come back with their help, and are saved with it" {
  tab = open_game("/?dam=2")
  tab.click("Hint")
  melt(tab, two_rs)
  tab.click("Start over")
  tab.click("Undo")
  tab.reload()
  expect score(tab)[0] == "2"
  melt(tab, the_n)
  expect_a_win_with_help(tab)
}

test "Undo and Redo go through a new start and the melts on each side of it" {
  tab = open_game("/?dam=2")
  melt(tab, two_rs)
  tab.click("Start over")
  melt(tab, the_e)
  expect melts_after(tab, "Undo", 3) == ["0", "2", "1"]
  expect melts_after(tab, "Redo", 3) == ["2", "0", "1"]
  expect tab.name_of(square(1, 5)) == "Water, row 1, column 5"
  expect tab.name_of(square(1, 3)) == "R, wet, row 1, column 3"
}

test "a win comes back won, and starting over with no melts clears the help and Redo" {
  tab = open_game("/?dam=2")
  tab.click("Hint")
  melt(tab, "{two_rs} {the_n}")
  tab.click("Start over")
  tab.click("Undo")
  expect message(tab).starts_with("The lake is free")
  expect_a_win_with_help(tab)

  expect melts_after(tab, "Undo", 3) == ["2", "1", "0"]
  tab.click("Start over")
  expect tab.is_disabled("Undo") and tab.is_disabled("Redo")
  melt(tab, "{two_rs} {the_n}")
  expect best(tab) == "3 of 3 stars"
}

test "a flood comes back flooded" {
  tab = open_game()
  melt(tab, "12 42")
  tab.click("Start over")
  tab.click("Undo")
  expect message(tab).starts_with("The village is flooded")
}

test "redoing Start over clears the melts, and not the help" {
  tab = open_game("/?dam=2")
  tab.click("Hint")
  melt(tab, two_rs)
  tab.click("Start over")
  tab.click("Undo")
  expect melts_after(tab, "Redo", 1) == ["0"]
  melt(tab, "{two_rs} {the_n}")
  expect_a_win_with_help(tab)
}

test "undoing the safe order, and once more, brings back the player's melts with help" {
  tab = open_game("/?dam=2")
  melt(tab, two_rs)
  watch_to_the_end(tab)
  expect melts_after(tab, "Undo", 4) == ["2", "1", "0", "2"]
  melt(tab, the_n)
  expect_a_win_with_help(tab)
}

test "the safe order earns two stars if it's brought back, and three if it's played by hand" {
  tab = open_game("/?dam=2")
  watch_to_the_end(tab)
  (away, back) = each(("Start over", "Undo"), ("Undo", "Redo"))
  tab.click(away)
  tab.click(back)
  expect_a_win_with_help(tab)
  tab.click("Start over")
  melt(tab, "{two_rs} {the_n}")
  expect best(tab) == "3 of 3 stars"
}

test "a new start has the opening message, and can't be undone after a reload or another dam" {
  tab = open_game()
  melt(tab, "12")
  tab.click("Start over")
  expect message(tab).ends_with("SPROUT becomes S and ROUT.") and not tab.is_disabled("Undo")
  if each(false, true) {
    pick(tab, "Lamplight")
    tab.back()
  } else {
    tab.reload()
  }

  expect score(tab)[0] == "0" and tab.is_disabled("Undo")
}

test "with no melts and no help, R leaves Redo, the message and another tab's save alone" {
  tab = open_game("/?dam=2")
  melt(tab, the_e)
  tab.click("Undo")
  melt(tab, the_n)
  melt(open_game("/?dam=2"), two_rs)
  tab.press("r")
  expect message(tab) == "That N isn’t touching the water yet." and not tab.is_disabled("Redo")
  tab.reload()
  expect score(tab)[0] == "2"
}
