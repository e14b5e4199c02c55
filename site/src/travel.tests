import test_tabs { BrowserTab, wait }
import ./helpers/game_page { melt, message, open_game, pick, score, square, wait_for_dam, watch_it }

with test_tabs

test "the next dam is offered once this one is drained, and Back returns" {
  tab = open_game()
  expect tab.address() == "/?dam=1" and not tab.is_visible("Next dam")
  melt(tab, "12 24 35")
  tab.click("Next dam")
  expect tab.address() == "/?dam=2" and tab.is_visible("Hornet Gap")
  expect score(tab)[0] == "0" and tab.is_disabled("Undo")
  expect tab.name_of(square(1, 1)) == "H, wet, row 1, column 1"
  tab.back()
  expect tab.is_visible("First Thaw")
}

test "going to a smaller dam leaves nothing pointing outside it" {
  tab = open_game("/?dam=1")
  pick(tab, "The Last Lake")
  melt(tab, "88")
  tab.back()
  expect message(tab).starts_with("Let the lake")
  tab.press("left")
  expect tab.is_focused(square(4, 5))
}

fn some_squares(tab: BrowserTab) -> List<Text> {
  [1, 2, 3, 4, 5].map(row => tab.name_of(square(row, row + 1)))
}

test "a wild dam comes with a safe order, and its link gives the same dam again" {
  set_time_limit(120s)
  tab = open_game()
  pick(tab, "Brook")
  wait_for_dam(tab)
  expect tab.is_visible("Wild Brook") and tab.address().starts_with("/?dam=brook-")
  before = some_squares(tab)

  watch_it(tab)
  wait(9s)
  expect message(tab).starts_with("That’s the safe order.")

  tab.reload()
  wait_for_dam(tab)
  expect some_squares(tab) == before
}
