import test_tabs { BrowserTab, css, wait }
import ./helpers/game_page { melt, message, open_game, pick, score, square, wait_for_dam, watch_it }
import ./helpers/workshop_page { open_workshop }

with test_tabs

test "the next dam is offered once this one is drained, and Back returns" {
  tab = open_game()
  expect tab.address() == "/?dam=1" and not tab.is_visible("Next dam")
  melt(tab, "12 24 35")
  tab.click("Next dam")
  expect tab.address() == "/?dam=2" and tab.is_visible("Hornet Gap")
  expect score(tab)[0] == "0" and tab.is_disabled("Undo")
  expect tab.name_of(square(1, 1)) == "H, wet, row 1, column 1"
  tab.back()
  expect tab.is_visible("First Thaw")
}

test "any dam can be picked from the list" {
  tab = open_game()
  tab.click("Dams")
  expect tab.count(css(".levels button")) == 18
  expect tab.texts(css(".dam", showing: "Blue Lagoon")) == ["10 Blue Lagoon Par 9"]
  tab.click(css(".dam", showing: "Blue Lagoon"))
  expect tab.is_visible("Dam 10 of 18") and score(tab)[1] == "9"
  expect tab.count(css("dialog")) == 0 and tab.count(css(".squares button")) == 49
}

test "picking the dam that's open doesn't lose its melts" {
  tab = open_game()
  melt(tab, "12")
  pick(tab, "First Thaw")
  expect score(tab)[0] == "1"
}

test "a link to no dam opens the first" { expect open_game("/?dam=99").address() == "/?dam=1" }

test "going to a smaller dam leaves nothing pointing outside it" {
  tab = open_game("/?dam=1")
  pick(tab, "The Last Lake")
  melt(tab, "88")
  tab.back()
  expect message(tab).starts_with("Let the lake")
  tab.press("left")
  expect tab.is_focused(square(4, 5))
}

fn some_squares(tab: BrowserTab) -> List<Text> {
  [1, 2, 3, 4, 5].map(row => tab.name_of(square(row, row + 1)))
}

test "a wild dam comes with a safe order, and its link gives the same dam again" {
  set_time_limit(120s)
  tab = open_game()
  pick(tab, "Brook")
  wait_for_dam(tab)
  expect tab.is_visible("Wild Brook") and tab.address().starts_with("/?dam=brook-")
  before = some_squares(tab)

  watch_it(tab)
  wait(9s)
  expect message(tab).starts_with("That’s the safe order.")

  tab.reload()
  wait_for_dam(tab)
  expect some_squares(tab) == before
}

test "today's dam goes by the date" {
  set_time_limit(120s)
  tab = open_game()
  pick(tab, "Today’s dam")
  wait_for_dam(tab)
  expect tab.address() == "/?dam=2027-03-01" and tab.is_visible("The Daily Dam")
  expect tab.count(css(".squares button")) == 56
}

test "canceling a new dam leaves the old game as it was" {
  tab = open_game("/?dam=2")
  melt(tab, "13")
  pick(tab, "Torrent")
  tab.press("r")
  tab.click("Cancel")
  wait(1s)
  expect tab.address() == "/?dam=2" and tab.is_visible("Hornet Gap") and score(tab)[0] == "1"
}

test "canceling goes straight back to a wild dam, without making it again" {
  set_time_limit(120s)
  tab = open_game("/?dam=brook-1")
  pick(tab, "Torrent")
  tab.click("Cancel")
  expect tab.count(css("dialog")) == 0 and tab.address() == "/?dam=brook-1"
}

test "canceling a link's dam goes to the game that was last played, and Back has the link" {
  tab = open_game("/?dam=2")
  melt(tab, "13")
  tab.visit("/?dam=torrent-5")
  tab.click("Cancel")
  expect tab.address() == "/?dam=2" and score(tab)[0] == "1"
  tab.back()
  expect tab.address() == "/?dam=torrent-5"
}

test "canceling the last dam itself opens the first, and Back has its melts" {
  set_time_limit(120s)
  tab = open_game("/?dam=brook-1")
  melt(tab, "13")
  tab.reload()
  tab.press("escape")
  expect tab.address() == "/?dam=1" and tab.count(css("dialog")) == 0
  tab.back()
  wait_for_dam(tab)
  expect tab.address() == "/?dam=brook-1" and score(tab)[0] == "1"
}

test "however a new dam was asked for, canceling it returns to the game as it was" {
  set_time_limit(120s)
  tab = open_game("/?dam=brook-1")
  pick(tab, "The Last Lake")
  melt(tab, "27 11 13 15 25 53 45 55 56 26 46 48 49 59")
  match each(0..5) {
    0 => tab.click("Next dam")
    1 => tab.back()
    2 => tab.visit("/?dam=2027-01-09")
    3 => {
      tab.back()
      tab.reload()
    }
    else => pick(tab, "Today’s dam")
  }

  tab.click("Cancel")
  expect tab.address() == "/?dam=18" and score(tab)[0] == "14" and tab.count(css("dialog")) == 0
}

test "canceling a new dam leaves no step for Back to stick on" {
  tab = open_game("/?dam=1")
  for name in ["Hornet Gap", "Torrent"] { pick(tab, name) }

  if each(false, true) { tab.double_click("Cancel") } else { tab.click("Cancel") }
  expect tab.address() == "/?dam=2"
  tab.back()
  expect tab.address() == "/?dam=1"
}

test "canceling a dam that Back led to leaves it in the history" {
  set_time_limit(120s)
  tab = open_game("/?dam=brook-1")
  pick(tab, "Hornet Gap")
  tab.back()
  tab.click("Cancel")
  tab.back()
  expect tab.address() == "/?dam=brook-1"
}

// Each way to leave a dam that keeps its game waiting, and doesn't load the page again.
fn step_aside(tab: BrowserTab, way: Int) {
  if way == 0 { open_workshop(tab) } else { pick(tab, "Torrent") }
}

test "after Back, a dam has the melts and help that were last saved, whatever it had before" {
  set_time_limit(120s)
  tab = open_game("/?dam=2")
  melt(tab, "13")
  other = open_game("/?dam=2")
  (key, melts, rest, result) = each(
    ("h", "1", "31 41", "3 melts, right on par, with help."),
    ("z", "0", "13 31 41", "3 melts, right on par."),
  )

  other.press(key)
  step_aside(tab, each(0, 1))
  tab.back()
  expect score(tab)[0] == melts
  melt(tab, rest)
  expect tab.has_text(css(".news"), result)
}

test "the page's own ways back keep this tab's game, whatever another has saved" {
  set_time_limit(120s)
  (tab, other) = (open_game("/?dam=2"), open_game("/?dam=2"))
  melt(tab, "13 31")
  melt(other, "15")
  way = each(0, 1)
  step_aside(tab, way)
  tab.click(if way == 0 { "Back to the game" } else { "Cancel" })
  expect tab.address() == "/?dam=2" and score(tab)[0] == "2"
}

test "Back keeps what can be undone and redone, if nothing else has been saved" {
  tab = open_game("/?dam=2")
  melt(tab, "13 31")
  tab.click("Undo")
  step_aside(tab, each(0, 1))
  tab.back()
  tab.click("Redo")
  expect score(tab)[0] == "2"
}
