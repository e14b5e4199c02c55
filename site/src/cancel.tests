// Canceling a dam while it's frozen or checked.
import test_tabs { css, wait }
import ./helpers/game_page { melt, open_game, pick, score, small_dam, title, wait_for_dam }

with test_tabs

test "canceling a new dam leaves the old game as it was" {
  tab = open_game("/?dam=2")
  melt(tab, "13")
  pick(tab, "Torrent")
  tab.press("r")
  tab.click("Cancel")
  wait(1s)
  expect tab.address() == "/?dam=2" and tab.is_visible("Hornet Gap") and score(tab)[0] == "1"
}

test "canceling goes straight back to a wild dam, without making it again" {
  set_time_limit(120s)
  tab = open_game("/?dam=brook-1")
  pick(tab, "Torrent")
  tab.click("Cancel")
  expect tab.count(css("dialog")) == 0 and tab.address() == "/?dam=brook-1"
}

test "canceling a link's dam goes to the game that was last played, and Back has the link" {
  tab = open_game("/?dam=2")
  melt(tab, "13")
  tab.visit("/?dam=torrent-5")
  tab.click("Cancel")
  expect tab.address() == "/?dam=2" and score(tab)[0] == "1"
  tab.back()
  expect tab.address() == "/?dam=torrent-5"
}

test "canceling the last dam itself opens the first, and Back has its melts" {
  set_time_limit(120s)
  tab = open_game("/?dam=brook-1")
  melt(tab, "13")
  tab.reload()
  tab.press("escape")
  expect tab.address() == "/?dam=1" and tab.count(css("dialog")) == 0
  tab.back()
  wait_for_dam(tab)
  expect tab.address() == "/?dam=brook-1" and score(tab)[0] == "1"
}

test "however a new dam was asked for, canceling it returns to the game as it was" {
  set_time_limit(120s)
  tab = open_game("/?dam=brook-1")
  pick(tab, "The Last Lake")
  melt(tab, "27 11 13 15 25 53 45 55 56 26 46 48 49 59")
  match each(0..5) {
    0 => tab.click("Next dam")
    1 => tab.back()
    2 => tab.visit("/?dam=2027-01-09")
    3 => {
      tab.back()
      tab.reload()
    }
    else => pick(tab, "Today’s dam")
  }

  tab.click("Cancel")
  expect tab.address() == "/?dam=18" and score(tab)[0] == "14" and tab.count(css("dialog")) == 0
}

test "canceling a new dam leaves no step for Back to stick on" {
  tab = open_game("/?dam=1")
  for name in ["Hornet Gap", "Torrent"] { pick(tab, name) }

  if each(false, true) { tab.double_click("Cancel") } else { tab.click("Cancel") }
  expect tab.address() == "/?dam=2"
  tab.back()
  expect tab.address() == "/?dam=1"
}

test "canceling a dam that Back led to leaves it in the history" {
  set_time_limit(120s)
  tab = open_game("/?dam=brook-1")
  pick(tab, "Hornet Gap")
  tab.back()
  tab.click("Cancel")
  tab.back()
  expect tab.address() == "/?dam=brook-1"
}

test "a check can be canceled, and its dam doesn't open afterward" {
  tab = open_game("/?dam=2")
  tab.visit(small_dam)
  tab.press("escape")
  wait(1s)
  expect tab.address() == "/?dam=2" and title(tab) == "Hornet Gap"
}
