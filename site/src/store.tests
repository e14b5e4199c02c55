// What the page does when the storage is full or damaged.
import json
import test_tabs { BrowserTab, wait }
import ./fact { SavedGame }
import ./helpers/game_page { best, follow, melt, open_game, pick, score }

with test_tabs

fn cannot_save(tab: BrowserTab) -> Bool { tab.screen().contains("couldn't be saved") }

test "with the storage full, the page says so, plays on, and saves it all once there's room" {
  tab = open_game()
  tab.set_storage_full(true)
  melt(tab, "12 24 35")
  tab.click("Next dam")
  tab.back()
  wait(20s)
  expect cannot_save(tab) and score(tab)[0] == "3" and best(tab) == "3 of 3 stars"

  tab.set_storage_full(false)
  tab.forward()
  wait(1s)
  expect not cannot_save(tab)
  tab.visit("/?dam=1")
  expect score(tab)[0] == "3" and best(tab) == "3 of 3 stars"
}

test "the warning that nothing can be saved doesn't come back with each move" {
  tab = open_game()
  tab.set_storage_full(true)
  melt(tab, "12")
  expect cannot_save(tab)
  tab.click(each("OK", "Dismiss"))
  melt(tab, "24")
  wait(1s)
  expect not cannot_save(tab)
}

test "a game that couldn't be saved never replaces a later one from another tab" {
  tab = open_game("/?dam=2")
  tab.set_storage_full(true)
  melt(tab, "15")
  pick(tab, "First Thaw")
  tab.set_storage_full(false)
  later = Fact.game(SavedGame { dam: "2", melts: [(1, 2), (3, 0)] })
  tab.store(:local, later.key(), json.encode(later), is_heard: each(false, true))
  melt(tab, "12")
  tab.back()
  expect score(tab)[0] == "2"
}

test "a damaged game costs only its own melts, and the next move replaces it" {
  set_time_limit(120s)
  tab = open_game()
  melt(tab, "12 24 35")
  tab.click("Next dam")
  melt(tab, "13")
  tab.store(:local, "crossword-dam/game/2", "[1")
  tab.reload()
  expect tab.address() == "/?dam=2" and score(tab)[0] == "0"
  melt(tab, "13")
  tab.reload()
  expect score(tab)[0] == "1"
  follow(tab, "/?dam=1")
  expect score(tab)[0] == "3" and best(tab) == "3 of 3 stars"
}
