// What earlier versions saved still opens.
import json
import test_tabs { css, wait }
import ./helpers/game_page {
  best, follow, homemade, melt, open_game, score, small_dam, wait_for_dam,
}
import ./helpers/workshop_page { squares }

with test_tabs

test "stars and help that an earlier version saved are read back" {
  tab = open_game()
  saved = `{"best":{"1":1,"2":3},"attempt":{"dam":"1","melts":[[1,1],[2,3]],"had_help":true}}`
  tab.store(:local, "crossword-dam", saved)
  tab.reload()
  expect best(tab) == "1 of 3 stars"
  melt(tab, "35")
  tab.reload()
  expect tab.has_text(css(".news"), "3 melts, right on par, with help.")
  expect best(tab) == "2 of 3 stars"
  tab.visit("/?dam=2")
  expect best(tab) == "3 of 3 stars" and tab.stored(:local, "crossword-dam") == saved
}

test "the stars, games, homemade list and draft that an earlier version saved are all there" {
  set_time_limit(120s)
  games = `{"best":{"1":3},"attempt":{"dam":"2","melts":[[1,2],[3,0]],"had_help":true},`
    + `"set_aside":{"1":{"dam":"1","melts":[[1,1],[2,3],[3,4]],"had_help":false}}}`
  list = `{"entries":[{"dam":"own-HEART-.....-PLANT-L3","name":"Thaw","par":2,"is_listed":true}]}`
  tab = open_game(stored: [
    ("crossword-dam", games),
    ("crossword-dam-homemade", list),
    ("crossword-dam-draft", `{"dam":"own-CART-....-....-R2","name":"Mine"}`),
  ])

  expect tab.address() == "/?dam=2" and score(tab)[0] == "2"
  melt(tab, "41")
  expect best(tab) == "2 of 3 stars"
  tab.visit("/?dam=1")
  expect best(tab) == "3 of 3 stars" and score(tab)[0] == "3"
  expect homemade(tab) == ["Thaw Par 2, 0 of 3 stars"]
  tab.visit("/?workshop")
  expect squares(tab) == "CART .... ...." and tab.value("Name") == "Mine"
}

test "saved melts are held to the rules" {
  tab = open_game()
  saved = `{"best":{},"attempt":{"dam":"1","melts":[[1,1],[3,4],[99,-5]],"had_help":false}}`
  tab.store(:local, "crossword-dam", saved)
  tab.reload()
  expect score(tab)[0] == "1" and best(tab) == "0 of 3 stars"
}

test "a saved win gets its stars on opening, if they were lost" {
  saved = `{"best":{"1":1},"attempt":{"dam":"1","melts":[[1,1],[2,3],[3,4]]}}`
  expect best(open_game(stored: [("crossword-dam", saved)])) == "3 of 3 stars"
}

test "a game that an earlier version saved stays cleared once it's been started over" {
  saved = `{"attempt":{"dam":"3"},"set_aside":{"2":{"dam":"2","melts":[[1,2]],"had_help":true}}}`
  tab = open_game("/?dam=2", stored: [("crossword-dam", saved)])
  expect score(tab)[0] == "1"
  tab.click("Start over")
  tab.visit("/")
  expect tab.address() == "/?dam=2" and tab.is_disabled("Start over")
}

test "a dam that was won before the words were added shows its new par, and keeps its stars" {
  set_time_limit(120s)
  old_list =
    `{"entries":[{"dam":"own-PLANET-......-SUNLIT-L4","name":"Sunny","par":3,"is_listed":true},`
      + `{"dam":"own-HEART-.....-PLANT-L2","name":"Thaw","par":3,"is_listed":true}]}`
  old_win = `{"best":{"own-PLANET-......-SUNLIT-L4":3},"attempt":{"dam":"1"},"set_aside":`
    + `{"own-PLANET-......-SUNLIT-L4":{"dam":"own-PLANET-......-SUNLIT-L4","melts":[[1,4],[3,3],[3,1]]}}}`
  tab = open_game()
  tab.store(:local, "crossword-dam-homemade", old_list)
  tab.store(:local, "crossword-dam", old_win)
  tab.reload()
  tab.click("Dams")
  expect tab.texts(css(".homemade .dam")) == ["Sunny Par …", "Thaw Par 3"]
  wait(1s)
  expect tab.texts(css(".homemade .dam")) == ["Sunny Par 2", "Thaw Par 3"]

  tab.click(css(".homemade .dam", showing: "Sunny"))
  wait_for_dam(tab)
  expect tab.has_text(css(".news"), "3 melts, 1 over par.") and best(tab) == "3 of 3 stars"
}

test "dams that an earlier version listed keep their order, and can be moved up or removed" {
  set_time_limit(120s)
  entries = [("L2", "Ice"), ("L3", "Snow"), ("L4", "Hail"), ("R3", "Sleet")].map(
    ((foot, name)) => json.encode(OldEntry { dam: "own-HEART-.....-PLANT-{foot}", name, par: 2 })
  )
  old_list = `{"entries":[` + entries.join(",") + "]}"
  tab = open_game("{small_dam}&name=Thaw", stored: [("crossword-dam-homemade", old_list)])
  tab.click("Dams")
  expect tab.texts(css(".homemade .name")) == ["Thaw", "Ice", "Hail", "Sleet"]
  tab.click("Remove Hail")
  follow(tab, "/?dam=1")
  tab.click("Dams")
  expect tab.texts(css(".homemade .name")) == ["Thaw", "Ice", "Sleet"]
}

test "new moves and the dam that was opened last take over from an earlier version's" {
  set_time_limit(120s)
  saved = `{"best":{"1":2},"attempt":{"dam":"2","melts":[[1,2]],"had_help":false},`
    + `"set_aside":{"1":{"dam":"1","melts":[[1,1]],"had_help":true}}}`
  tab = open_game(stored: [("crossword-dam", saved)])
  expect tab.address() == "/?dam=2" and score(tab)[0] == "1"
  melt(tab, "31")
  follow(tab, "/?dam=1")
  follow(tab, "/")
  expect tab.address() == "/?dam=1" and score(tab)[0] == "1" and best(tab) == "2 of 3 stars"
  melt(tab, "24 35")
  expect tab.has_text(css(".news"), "3 melts, right on par, with help.")
  follow(tab, "/?dam=2")
  expect score(tab)[0] == "2" and tab.stored(:local, "crossword-dam") == saved
}
