import json
import test_tabs { BrowserTab, css, wait }
import ./fact { Fact }
import ./helpers/game_page {
  best, melt, message, open_game, pick, score, square, storage_of, wait_for_dam, watch_it,
}

with test_tabs

test "a later visit picks up where this one stopped, and can still undo" {
  tab = open_game("/?dam=2")
  melt(tab, "13 31")
  tab.visit("/")
  expect tab.address() == "/?dam=2" and score(tab)[0] == "2"
  tab.click("Undo")
  expect tab.name_of(square(3, 1)) == "R, wet, row 3, column 1"
}

test "two tabs keep each other's stars, and their own games" {
  (first, second) = (open_game("/?dam=1"), open_game("/?dam=2"))
  melt(first, "12 24")
  melt(second, "13 31 41")
  expect score(first)[0] == "2"
  melt(first, "35")
  second.reload()
  expect best(first) == "3 of 3 stars" and best(second) == "3 of 3 stars"
}

test "two tabs on one dam play their own games, and the later move is the one that's saved" {
  (first, second) = (open_game("/?dam=2"), open_game("/?dam=2"))
  melt(second, "15")
  melt(first, "13 31 41")
  second.click("Start over")
  second.click("Undo")
  expect score(first)[0] == "3" and score(second)[0] == "1"
  first.reload()
  expect score(first)[0] == "1" and best(first) == "3 of 3 stars"
}

test "a win's stars and melts don't follow the player to the next dam" {
  tab = open_game()
  melt(tab, "12 24 35")
  tab.click("Next dam")
  melt(tab, "13")
  no_hint = `"had_help":false,"route":{"melts":[]}}}`
  expect storage_of(tab).map((key, text) => "{key} {text}") == [
    `crossword-dam/game/1 {"game":{"dam":"1","melts":[[1,1],[2,3],[3,4]],` + no_hint,
    `crossword-dam/game/2 {"game":{"dam":"2","melts":[[1,2]],` + no_hint,
    `crossword-dam/last {"last_open":"2"}`,
    `crossword-dam/won/3/1 {"won":["1",3]}`,
  ]
}

fn saved_game(tab: BrowserTab) -> Text {
  saved = tab.stored(:local, "crossword-dam/game/1") else ""
  (saved.cut_text(`"melts":`).1 else "").cut_text(`,"route"`).0
}

test "undo, redo, a look at the safe order and starting over are each saved at once" {
  tab = open_game()
  melt(tab, "12 24")
  tab.click("Undo")
  expect saved_game(tab) == `[[1,1]],"had_help":false`
  tab.click("Redo")
  expect saved_game(tab) == `[[1,1],[2,3]],"had_help":false`
  watch_it(tab)
  expect saved_game(tab) == `[],"had_help":true`
  tab.click("Start over")
  expect saved_game(tab) == `[],"had_help":false`
  tab.click("Undo")
  expect saved_game(tab) == `[[1,1],[2,3]],"had_help":false`
  tab.click("Redo")
  expect saved_game(tab) == `[],"had_help":false`
}

test "a game outlasts a look at another dam, in this tab or in another" {
  tab = open_game("/?dam=2")
  melt(tab, "13 31")
  tab.click("Hint")
  if each(false, true) {
    pick(tab, "Lamplight")
    tab.back()
  } else {
    _ = open_game("/?dam=3")
    tab.reload()
  }

  expect score(tab)[0] == "2"
  melt(tab, "41")
  expect tab.has_text(css(".news"), "3 melts, right on par, with help.")
}

test "a game that's set aside can be started over, and one that's only looked at takes no room" {
  tab = open_game("/?dam=2")
  melt(tab, "13")
  for dam in [3, 2] { tab.visit("/?dam={dam}") }
  tab.click("Start over")
  for dam in [3, 2] { tab.visit("/?dam={dam}") }
  expect tab.stored_keys(:local) == ["crossword-dam/game/2", "crossword-dam/last"]
  expect tab.is_disabled("Start over")
}

// Each kind of move: a melt that's allowed, dry, breaks a word or has no letter, and each shortcut.
const moves: [Str; _] = ["24", "46", "16", "25", "z", "y", "r", "h"]

test "after any move, what's saved is the game that's shown, unless the safe order is playing" {
  set_time_limit(120s)
  tab = open_game()
  for is_watching in [false, true] {
    for move in moves {
      tab.press("r")
      if is_watching {
        watch_it(tab)
        wait(1500ms)
      } else {
        melt(tab, "12 11")
        tab.press("z")
      }

      if move.size == 2 { melt(tab, move) } else { tab.press(move) }
      if message(tab).starts_with("This is the safe order") { continue }
      saved = json.decode<Fact>(tab.stored(:local, "crossword-dam/game/1") else "")
      expect saved is :game(game) and "{move}: {game.melts.size}" == "{move}: {score(tab)[0]}"
    }
  }
}

// Players have facts in just this layout, so these texts must never be brought up to date.
test "a win, a game, a hint's way, a listing and the last dam all open from their stored texts" {
  set_time_limit(120s)
  maze = "own-LADDER.AT-......O.R-A.O.....A-.D.BAD..D-HAS..I.WE-IMPACT...-V.A..CLAP-ENRICH.T.-R5"
  way = `[{"row":1,"column":0},{"row":4,"column":4},{"row":4,"column":5},{"row":5,"column":2},`
    + `{"row":5,"column":1},{"row":6,"column":1},{"row":7,"column":2},{"row":7,"column":5},`
    + `{"row":7,"column":7},{"row":7,"column":6}]`
  no_hint = `"had_help":false,"route":{"melts":[]}}}`
  tab = open_game(stored: [
    ("crossword-dam/game/1", `{"game":{"dam":"1","melts":[[1,1],[1,0],[2,3],[3,4]],` + no_hint),
    ("crossword-dam/game/2", `{"game":{"dam":"2","melts":[[1,2]],` + no_hint),
    (
      "crossword-dam/game/{maze}",
      `{"game":{"dam":"`
        + maze
        + `","melts":[[1,0]],"had_help":true,"route":{"melts":`
        + way
        + `}}}`,
    ),
    (
      "crossword-dam/homemade/{maze}",
      `{"homemade":{"dam":"` + maze + `","name":"Maze","par":10,"is_listed":true,"rank":1}}`,
    ),
    ("crossword-dam/last", `{"last_open":"2"}`),
    ("crossword-dam/won/2/1", `{"won":["1",2]}`),
  ])

  expect tab.address() == "/?dam=2" and score(tab)[0] == "1"
  tab.click("Dams")
  expect tab.name_of(css(".levels li:nth-child(1) .stars")) == "2 of 3 stars"
  tab.press("escape")
  pick(tab, "Maze")
  wait_for_dam(tab)
  tab.click("Hint")
  expect message(tab) == "Melt the A in row 4, column 5. That leaves 8 to go."
}
