import json
import test_tabs { BrowserTab, css, wait }
import ./fact { Fact }
import ./helpers/game_page {
  best, homemade, melt, message, open_game, pick, score, square, storage_of, watch_it,
}
import ./helpers/workshop_page { squares }
import ./progress { Attempt }

with test_tabs

test "stars go by the number of melts, and the best are kept" {
  tab = open_game()
  expect best(tab) == "0 of 3 stars"
  melt(tab, "12 11 31 21 24 35")
  expect best(tab) == "1 of 3 stars" and tab.has_text(css(".news"), "6 melts, 3 over par.")
  tab.click("Start over")
  melt(tab, "12 24 35")
  expect best(tab) == "3 of 3 stars" and tab.has_text(css(".news"), "3 melts, right on par.")
  tab.click("Start over")
  melt(tab, "12 11 24 35")
  expect tab.name_of(css(".news .stars")) == "2 of 3 stars" and best(tab) == "3 of 3 stars"

  tab.reload()
  tab.click("Dams")
  expect tab.name_of(css(".levels li:nth-child(1) .stars")) == "3 of 3 stars"
  expect tab.name_of(css(".levels li:nth-child(2) .stars")) == "0 of 3 stars"
}

test "a flooded village earns nothing" {
  tab = open_game()
  melt(tab, "12 42")
  expect best(tab) == "0 of 3 stars" and not tab.is_visible("Next dam")
}

test "a later visit picks up where this one stopped, and can still undo" {
  tab = open_game("/?dam=2")
  melt(tab, "13 31")
  tab.visit("/")
  expect tab.address() == "/?dam=2" and score(tab)[0] == "2"
  tab.click("Undo")
  expect tab.name_of(square(3, 1)) == "R, wet, row 3, column 1"
}

test "saved melts are held to the rules" {
  tab = open_game()
  saved = `{"best":{},"attempt":{"dam":"1","melts":[[1,1],[3,4],[99,-5]],"had_help":false}}`
  tab.store(:local, "crossword-dam", saved)
  tab.reload()
  expect score(tab)[0] == "1" and best(tab) == "0 of 3 stars"
}

test "two tabs keep each other's stars, and their own games" {
  (first, second) = (open_game("/?dam=1"), open_game("/?dam=2"))
  melt(first, "12 24")
  melt(second, "13 31 41")
  expect score(first)[0] == "2"
  melt(first, "35")
  second.reload()
  expect best(first) == "3 of 3 stars" and best(second) == "3 of 3 stars"
}

test "two tabs on one dam play their own games, and the later move is the one that's saved" {
  (first, second) = (open_game("/?dam=2"), open_game("/?dam=2"))
  melt(second, "15")
  melt(first, "13 31 41")
  second.click("Start over")
  second.click("Undo")
  expect score(first)[0] == "3" and score(second)[0] == "1"
  first.reload()
  expect score(first)[0] == "1" and best(first) == "3 of 3 stars"
}

test "a win's stars and melts don't follow the player to the next dam" {
  tab = open_game()
  melt(tab, "12 24 35")
  tab.click("Next dam")
  melt(tab, "13")
  no_hint = `"had_help":false,"route":{"melts":[]}}}`
  expect storage_of(tab).map((key, text) => "{key} {text}") == [
    `crossword-dam/game/1 {"game":{"dam":"1","melts":[[1,1],[2,3],[3,4]],` + no_hint,
    `crossword-dam/game/2 {"game":{"dam":"2","melts":[[1,2]],` + no_hint,
    `crossword-dam/last {"last_open":"2"}`,
    `crossword-dam/won/3/1 {"won":["1",3]}`,
  ]
}

test "stars and help that an earlier version saved are read back" {
  tab = open_game()
  saved = `{"best":{"1":1,"2":3},"attempt":{"dam":"1","melts":[[1,1],[2,3]],"had_help":true}}`
  tab.store(:local, "crossword-dam", saved)
  tab.reload()
  expect best(tab) == "1 of 3 stars"
  melt(tab, "35")
  tab.reload()
  expect tab.has_text(css(".news"), "3 melts, right on par, with help.")
  expect best(tab) == "2 of 3 stars"
  tab.visit("/?dam=2")
  expect best(tab) == "3 of 3 stars" and tab.stored(:local, "crossword-dam") == saved
}

test "the stars, games, homemade list and draft that an earlier version saved are all there" {
  set_time_limit(120s)
  games = `{"best":{"1":3},"attempt":{"dam":"2","melts":[[1,2],[3,0]],"had_help":true},`
    + `"set_aside":{"1":{"dam":"1","melts":[[1,1],[2,3],[3,4]],"had_help":false}}}`
  list = `{"entries":[{"dam":"own-HEART-.....-PLANT-L3","name":"Thaw","par":2,"is_listed":true}]}`
  tab = open_game(stored: [
    ("crossword-dam", games),
    ("crossword-dam-homemade", list),
    ("crossword-dam-draft", `{"dam":"own-CART-....-....-R2","name":"Mine"}`),
  ])

  expect tab.address() == "/?dam=2" and score(tab)[0] == "2"
  melt(tab, "41")
  expect best(tab) == "2 of 3 stars"
  tab.visit("/?dam=1")
  expect best(tab) == "3 of 3 stars" and score(tab)[0] == "3"
  expect homemade(tab) == ["Thaw Par 2, 0 of 3 stars"]
  tab.visit("/?workshop")
  expect squares(tab) == "CART .... ...." and tab.value("Name") == "Mine"
}

test "a saved win gets its stars on opening, if they were lost" {
  saved = `{"best":{"1":1},"attempt":{"dam":"1","melts":[[1,1],[2,3],[3,4]]}}`
  expect best(open_game(stored: [("crossword-dam", saved)])) == "3 of 3 stars"
}

test "a game that an earlier version saved stays cleared once it's been started over" {
  saved = `{"attempt":{"dam":"3"},"set_aside":{"2":{"dam":"2","melts":[[1,2]],"had_help":true}}}`
  tab = open_game("/?dam=2", stored: [("crossword-dam", saved)])
  expect score(tab)[0] == "1"
  tab.click("Start over")
  tab.visit("/")
  expect tab.address() == "/?dam=2" and tab.is_disabled("Start over")
}

fn cannot_save(tab: BrowserTab) -> Bool { tab.screen().contains("couldn't be saved") }

test "with the storage full, the page says so, plays on, and saves it all once there's room" {
  tab = open_game()
  tab.set_storage_full(true)
  melt(tab, "12 24 35")
  tab.click("Next dam")
  tab.back()
  wait(20s)
  expect cannot_save(tab) and score(tab)[0] == "3" and best(tab) == "3 of 3 stars"

  tab.set_storage_full(false)
  tab.forward()
  wait(1s)
  expect not cannot_save(tab)
  tab.visit("/?dam=1")
  expect score(tab)[0] == "3" and best(tab) == "3 of 3 stars"
}

test "the warning that nothing can be saved doesn't come back with each move" {
  tab = open_game()
  tab.set_storage_full(true)
  melt(tab, "12")
  expect cannot_save(tab)
  tab.click(each("OK", "Dismiss"))
  melt(tab, "24")
  wait(1s)
  expect not cannot_save(tab)
}

test "a game that couldn't be saved never replaces a later one from another tab" {
  tab = open_game("/?dam=2")
  tab.set_storage_full(true)
  melt(tab, "15")
  pick(tab, "First Thaw")
  tab.set_storage_full(false)
  later = Fact.game(Attempt { dam: "2", melts: [(1, 2), (3, 0)] })
  tab.store(:local, later.key(), json.encode(later), is_heard: each(false, true))
  melt(tab, "12")
  tab.back()
  expect score(tab)[0] == "2"
}

fn saved_attempt(tab: BrowserTab) -> Text {
  saved = tab.stored(:local, "crossword-dam/game/1") else ""
  (saved.cut_text(`"melts":`).1 else "").cut_text(`,"route"`).0
}

test "undo, redo, a look at the safe order and starting over are each saved at once" {
  tab = open_game()
  melt(tab, "12 24")
  tab.click("Undo")
  expect saved_attempt(tab) == `[[1,1]],"had_help":false`
  tab.click("Redo")
  expect saved_attempt(tab) == `[[1,1],[2,3]],"had_help":false`
  watch_it(tab)
  expect saved_attempt(tab) == `[],"had_help":true`
  tab.click("Start over")
  expect saved_attempt(tab) == `[],"had_help":false`
  tab.click("Undo")
  expect saved_attempt(tab) == `[[1,1],[2,3]],"had_help":false`
  tab.click("Redo")
  expect saved_attempt(tab) == `[],"had_help":false`
}

test "a game outlasts a look at another dam, in this tab or in another" {
  tab = open_game("/?dam=2")
  melt(tab, "13 31")
  tab.click("Hint")
  if each(false, true) {
    pick(tab, "Lamplight")
    tab.back()
  } else {
    _ = open_game("/?dam=3")
    tab.reload()
  }

  expect score(tab)[0] == "2"
  melt(tab, "41")
  expect tab.has_text(css(".news"), "3 melts, right on par, with help.")
}

test "a game that's set aside can be started over, and one that's only looked at takes no room" {
  tab = open_game("/?dam=2")
  melt(tab, "13")
  for dam in [3, 2] { tab.visit("/?dam={dam}") }
  tab.click("Start over")
  for dam in [3, 2] { tab.visit("/?dam={dam}") }
  expect tab.stored_keys(:local) == ["crossword-dam/game/2", "crossword-dam/last"]
  expect tab.is_disabled("Start over")
}

// Each kind of move: a melt that's allowed, dry, breaks a word or has no letter, and each shortcut.
const moves: [Str; _] = ["24", "46", "16", "25", "z", "y", "r", "h"]

test "after any move, what's saved is the game that's shown, unless the safe order is playing" {
  set_time_limit(120s)
  tab = open_game()
  for is_watching in [false, true] {
    for move in moves {
      tab.press("r")
      if is_watching {
        watch_it(tab)
        wait(1500ms)
      } else {
        melt(tab, "12 11")
        tab.press("z")
      }

      if move.size == 2 { melt(tab, move) } else { tab.press(move) }
      if message(tab).starts_with("This is the safe order") { continue }
      saved = json.decode<Fact>(tab.stored(:local, "crossword-dam/game/1") else "")
      expect saved is :game(game) and "{move}: {game.melts.size}" == "{move}: {score(tab)[0]}"
    }
  }
}
