import test_tabs { BrowserTab, css, wait }
import url
import ./helpers/game_page {
  best, follow, homemade, melt, message, open_game, score, small_dam, storage_of, title, watch_it,
}
import ./rules/helpers { design_of }

fn named(name: Str) -> Link { Link(:own(design_of("own-HEART-.....-PLANT-L3")), name) }

expect named(each("", "  ", "\u{a0}")).title() == "Homemade dam"
expect named("").address() == "?dam=own-HEART-.....-PLANT-L3"
expect named("x".repeat(31)).title() == "x".repeat(30)
expect named("🧊".repeat(31)).title() == "🧊".repeat(30)
expect Link(:level(1), "Mine").title() == "Hornet Gap"

test "no name can change which dam an address leads to" (name: Text) {
  link = named(each("", "&dam=1#", "%41+") + name)
  query = url.parse("https://dam.test/{link.address()}")?.query else panic("it has a query")
  expect url.find_param(query, "dam") == "own-HEART-.....-PLANT-L3"
  expect named(url.find_param(query, "name") else "") == link
}

test "a link's dam plays like any other, and is passed on with its name" with test_tabs {
  set_time_limit(120s)
  tab = open_game("{small_dam}&name=Thaw")
  expect title(tab) == "Thaw" and score(tab)[..2] == ["0", "2"]
  watch_it(tab)
  wait(3s)
  expect message(tab).starts_with("That’s the safe order.")

  tab.click("Start over")
  tab.click("Hint")
  expect message(tab).ends_with("That leaves 1 to go.")
  melt(tab, "12 32")
  expect best(tab) == "2 of 3 stars"
  tab.click("Challenge a friend")
  copied = tab.copied() else ""
  expect copied.starts_with("I drained Thaw: 2 melts, right on par, with help. Can you? http")
  expect copied.ends_with("{small_dam}&name=Thaw")
  tab.click("Next dam")
  expect tab.address().starts_with("/?dam=river-")
}

// A complaint comes with the next frame, and ends with the button that dismisses it.
fn complaints(tab: BrowserTab) -> List<Text> {
  wait(250ms)
  tab.texts(css(".toast")).map(text => Text(text.trim_suffix(" ×")))
}

test "a bad link says what's wrong, and returns to the last game" with test_tabs {
  set_time_limit(120s)
  tab = open_game("/?dam=2")
  melt(tab, "13 31")
  saved = storage_of(tab)
  not_ready = "That link’s dam isn’t ready."
  for (key, complaint) in [
    ("own-HEART-.....-PLANT-L", "That link names no dam."),
    ("own-HEART-.....-PLANT-L5", "That link names no dam."),
    ("own-HEART-....-PLANT-L3", "That link names no dam."),
    ("19", "That link names no dam."),
    ("own-HEART-.....-PLXNT-L3", "{not_ready} PLXNT isn’t in the word list."),
    ("own-HEART-.....-.....-L3", "{not_ready} There’s no safe order."),
    ("own-HEAR.-.....-..ANT-L3", "{not_ready} Water already reaches the valley."),
  ] {
    follow(tab, "/?dam={key}")
    expect complaints(tab) == [complaint]
    expect tab.address() == "/?dam=2" and score(tab)[0] == "2"
    expect storage_of(tab) == saved
  }

  expect homemade(tab).is_empty()
}

test "a link to no dam opens the first" with test_tabs {
  expect open_game("/?dam=99").address() == "/?dam=1"
}

test "an address with no dam in it has nothing wrong with it" with test_tabs {
  tab = open_game(each("/", "/?dam=", "/?name=Thaw"))
  expect tab.address() == "/?dam=1" and complaints(tab).is_empty()
}

test "if the last game's own dam isn't ready, the first dam opens" with test_tabs {
  old_game = `{"attempt":{"dam":"own-HEART-.....-.....-L3"}}`
  tab = open_game(stored: [("crossword-dam", old_game)])
  expect tab.address() == "/?dam=1" and complaints(tab).size == 1
}

test "a complaint waits until its tab is looked at, and then goes by itself" with test_tabs {
  set_time_limit(120s)
  tab = open_game("/?dam=2")
  tab.visit("/?dam=own-HEART-.....-.....-L3")
  tab.hide()
  wait(1m)
  tab.show()
  expect complaints(tab).size == 1
  wait(16s)
  expect complaints(tab).is_empty()
}
