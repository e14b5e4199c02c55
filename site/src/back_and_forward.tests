// test/real_tabs.mjs has the pages that the browser keeps alive.
import test_tabs { BrowserTab, css }
import ./helpers/game_page { melt, open_game, pick, score }
import ./helpers/workshop_page { open_workshop }

with test_tabs

// Each way to leave a dam that keeps its game waiting, and doesn't load the page again.
fn step_aside(tab: BrowserTab, way: Int) {
  if way == 0 { open_workshop(tab) } else { pick(tab, "Torrent") }
}

test "after Back, a dam has the melts and help that were last saved, whatever it had before" {
  set_time_limit(120s)
  tab = open_game("/?dam=2")
  melt(tab, "13")
  other = open_game("/?dam=2")
  (key, melts, rest, result) = each(
    ("h", "1", "31 41", "3 melts, right on par, with help."),
    ("z", "0", "13 31 41", "3 melts, right on par."),
  )

  other.press(key)
  step_aside(tab, each(0, 1))
  tab.back()
  expect score(tab)[0] == melts
  melt(tab, rest)
  expect tab.has_text(css(".news"), result)
}

test "the page's own ways back keep this tab's game, whatever another has saved" {
  set_time_limit(120s)
  (tab, other) = (open_game("/?dam=2"), open_game("/?dam=2"))
  melt(tab, "13 31")
  melt(other, "15")
  way = each(0, 1)
  step_aside(tab, way)
  tab.click(if way == 0 { "Back to the game" } else { "Cancel" })
  expect tab.address() == "/?dam=2" and score(tab)[0] == "2"
}

test "Back keeps what can be undone and redone, if nothing else has been saved" {
  tab = open_game("/?dam=2")
  melt(tab, "13 31")
  tab.click("Undo")
  step_aside(tab, each(0, 1))
  tab.back()
  tab.click("Redo")
  expect score(tab)[0] == "2"
}

test "Back catches up after a Cancel too, which is a step back of the page's own" {
  set_time_limit(120s)
  (tab, other) = (open_game("/?dam=2"), open_game("/?dam=2"))
  pick(tab, "Torrent")
  tab.click("Cancel")
  open_workshop(tab)
  melt(other, "13")
  tab.back()
  expect score(tab)[0] == "1"
}
