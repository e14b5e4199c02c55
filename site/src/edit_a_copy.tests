// Edit a copy, on the page.
import test_tabs { css }
import ./helpers/game_page {
  best, follow, homemade, melt, message, open_game, pick, score, small_dam, storage_of, title,
  wait_for_dam,
}
import ./helpers/workshop_page { final_verdict, open_workshop, shape, small_draft, squares }

with test_tabs

test "a copy is unmelted, and shares no stars, melts or help with its original" {
  set_time_limit(120s)
  tab = open_game("/?dam=2")
  tab.click("Hint")
  melt(tab, "13 31")
  tab.click("Edit a copy")
  expect squares(tab) == "HORNET O..E.H R..A.E NEARLY"
    and final_verdict(tab) == "It’s ready, with par 3."
  tab.click("Copy link")
  expect (tab.copied() else "").ends_with("/?dam=own-HORNET-O..E.H-R..A.E-NEARLY-L3")
  tab.click("Right")
  expect final_verdict(tab) == "It’s ready, with par 2."
  tab.click("Play")
  wait_for_dam(tab)
  melt(tab, "15 45")
  expect best(tab) == "3 of 3 stars"

  pick(tab, "Hornet Gap")
  expect best(tab) == "0 of 3 stars" and score(tab)[0] == "2"
  melt(tab, "41")
  expect tab.has_text(css(".news"), "3 melts, right on par, with help.")
}

test "help on an unchanged copy counts only on the copy" {
  set_time_limit(120s)
  tab = open_game("/?dam=2")
  tab.click("Edit a copy")
  expect final_verdict(tab) == "It’s ready, with par 3."
  tab.click("Play")
  wait_for_dam(tab)
  tab.click("Hint")
  melt(tab, "13 31 41")
  expect best(tab) == "2 of 3 stars"

  pick(tab, "Hornet Gap")
  expect best(tab) == "0 of 3 stars" and score(tab)[0] == "0"
  melt(tab, "13 31 41")
  expect best(tab) == "3 of 3 stars"
}

test "narrowing a copy, and making it, can each be undone" {
  set_time_limit(120s)
  tab = small_draft()
  tab.type("Name", "Thaw")
  pick(tab, "The Last Lake")
  tab.click("Edit a copy")
  tab.click("Replace")
  expect final_verdict(tab) == "It’s ready, with par 14." and shape(tab) == "9 8 Right 6"
  expect tab.value("Name") == ""
  tab.click("4 columns")
  expect shape(tab) == "4 8 Right 3"
  tab.click("Undo")
  expect squares(tab)
    == "AGAIN.... .R.SOBER. LAB..A..S AT..SNAIL METHOD..Y B.REWARD. .TAR.G.E. ..MODERN."
  expect final_verdict(tab) == "It’s ready, with par 14." and shape(tab) == "9 8 Right 6"
  tab.click("Undo")
  expect squares(tab) == "HEART ..... PLANT" and shape(tab) == "5 3 Left 3"
  expect tab.value("Name") == "Thaw"
}

test "a copy of a homemade dam has its name, and playing it under another renames it" {
  set_time_limit(120s)
  tab = open_game("{small_dam}&name=Thaw")
  tab.click("Edit a copy")
  expect tab.value("Name") == "Thaw" and final_verdict(tab) == "It’s ready, with par 2."
  tab.type("Name", "Frost")
  tab.click("Play")
  expect title(tab) == "Frost" and homemade(tab) == ["Frost Par 2, 0 of 3 stars"]
}

test "an unchanged copy of a homemade dam shares its stars, its game and its help" {
  set_time_limit(120s)
  tab = open_game(small_dam)
  tab.click("Hint")
  melt(tab, "12 32")
  tab.click("Edit a copy")
  expect final_verdict(tab) == "It’s ready, with par 2."
  tab.click("Play")
  tab.reload()
  wait_for_dam(tab)
  expect tab.has_text(css(".news"), "2 melts, right on par, with help.")
    and best(tab) == "2 of 3 stars"
}

const question = "Replace your draft?"

test "Edit a copy asks before it replaces a draft, and Cancel or Escape changes nothing" {
  set_time_limit(120s)
  tab = small_draft()
  tab.visit("/?dam=2")
  melt(tab, "13")
  saved = storage_of(tab)
  tab.click("Edit a copy")
  expect tab.is_visible(question)
  if each(false, true) { tab.press("escape") } else { tab.click("Cancel") }
  expect tab.address() == "/?dam=2" and title(tab) == "Hornet Gap" and score(tab)[0] == "1"
  expect tab.count(css("dialog")) == 0 and storage_of(tab) == saved
  tab.reload()
  open_workshop(tab)
  expect squares(tab) == "HEART ..... PLANT"

  tab.click("Back to the game")
  tab.click("Edit a copy")
  tab.click("Replace")
  expect squares(tab).starts_with("HORNET ")
  tab.click("Undo")
  expect squares(tab) == "HEART ..... PLANT"
}

test "Edit a copy doesn't ask about a blank draft or the same copy, until that's been named" {
  set_time_limit(120s)
  tab = open_game("/?dam=2")
  tab.click("Edit a copy")
  expect squares(tab).starts_with("HORNET ")
  tab.click("Back to the game")
  tab.click("Edit a copy")
  tab.type("Name", "Wasps")
  tab.click("Back to the game")
  tab.click("Edit a copy")
  expect tab.is_visible(question)
}

test "whatever the draft is, a copy takes its letters only after asking" {
  set_time_limit(120s)
  (dam, name, should_ask) = each(
    ("own-HEART-.....-PLANT-L3", "Thaw", false),
    ("own-....-....-....-R2", "Named, but empty", false),
    ("own-....-....-...Q-L3", "", true),
    ("own-HEART-.....-PLANK-L3", "Thaw", true),
    ("own-HEART-.....-PLANT-.....-L3", "Thaw", true),
    ("own-HEART-.....-PLANT-R3", "Thaw", true),
    ("own-HEART-.....-PLANT-L2", "Thaw", true),
    ("own-HEART-.....-PLANT-L3", "", true),
  )

  tab = open_game("{small_dam}&name=Thaw")
  melt(tab, "12")

  // It's made in another tab, after this one has opened.
  draft = "\{\"dam\":\"{dam}\",\"name\":\"{name}\"\}"
  tab.store(:local, "crossword-dam-draft", draft)
  tab.click("Edit a copy")
  expect tab.is_visible(question) == should_ask
  if should_ask {
    expect tab.stored(:local, "crossword-dam-draft") == draft
    tab.click("Replace")
  }

  expect squares(tab) == "HEART ..... PLANT" and shape(tab) == "5 3 Left 3"
  expect tab.value("Name") == "Thaw"
}

test "the game's keys do nothing while Edit a copy is asking" {
  set_time_limit(120s)
  tab = small_draft()
  follow(tab, "/?dam=2")
  melt(tab, "13")
  before = message(tab)
  tab.click("Edit a copy")
  for key in ["r", "h", "z"] { tab.press(key) }
  expect tab.is_visible(question)
  tab.press("escape")
  expect score(tab)[0] == "1" and message(tab) == before
  open_workshop(tab)
  expect squares(tab) == "HEART ..... PLANT"
}
