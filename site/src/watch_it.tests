// Watch it, which plays the safe order, and taking over from it.
import test_tabs { css, wait }
import ./helpers/game_page {
  best, melt, message, open_game, pick, score, watch_it, watch_to_the_end,
}
import ./helpers/workshop_page { open_workshop }

with test_tabs

test "the safe order plays from the start, and earns no stars" {
  tab = open_game()
  melt(tab, "12")
  tab.click("Watch it")
  tab.click("Cancel")
  expect score(tab)[0] == "1"

  watch_it(tab)
  expect score(tab)[0] == "0"
  wait(4s)
  expect message(tab).starts_with("That’s the safe order.") and score(tab)[0] == "3"
  tab.reload()
  expect tab.name_of(css(".score .stars")) == "0 of 3 stars"
}

test "taking over from the safe order earns two stars, even by undoing all of it" {
  tab = open_game()
  watch_it(tab)
  wait(1500ms)
  tab.click("Undo")
  melt(tab, "12 24 35")
  expect tab.name_of(css(".score .stars")) == "2 of 3 stars"
}

test "any move, or another dam, interrupts the safe order" {
  tab = open_game()
  watch_it(tab)
  wait(1500ms)
  match each(0..5) {
    0 => melt(tab, "11")
    1 => melt(tab, "13")
    2 => tab.click("Undo")
    3 => tab.click("Hint")
    else => pick(tab, "Hornet Gap")
  }

  melts = copy score(tab)[0]
  wait(3s)
  expect score(tab)[0] == melts
}

test "taking over from the safe order with a refused melt keeps the melts so far" {
  tab = open_game()
  watch_it(tab)
  wait(2500ms)
  melt(tab, "16")
  expect score(tab)[0] == "2"
  tab.reload()
  expect score(tab)[0] == "2"
}

test "opening the workshop stops the safe order, and earns nothing by it" {
  set_time_limit(120s)
  tab = open_game()
  watch_it(tab)
  wait(each(1500ms, 4s))
  open_workshop(tab)
  wait(3s)
  tab.back()
  expect score(tab)[0] == "0" and best(tab) == "0 of 3 stars"
  melt(tab, "12 24 35")
  expect best(tab) == "2 of 3 stars"
}

test "the workshop takes back the safe order's melts, and Undo then brings back the player's" {
  set_time_limit(120s)
  tab = open_game("/?dam=2")
  melt(tab, "13 31")
  watch_to_the_end(tab)
  open_workshop(tab)
  tab.click("Back to the game")
  expect score(tab)[0] == "0" and best(tab) == "0 of 3 stars"
  tab.click("Undo")
  expect score(tab)[0] == "2"
  melt(tab, "41")
  expect tab.has_text(css(".news"), "3 melts, right on par, with help.")
  expect best(tab) == "2 of 3 stars"
}
