import test_tabs { BrowserTab, css, wait }
import ./helpers/game_page {
  best, follow, homemade, melt, message, open_game, pick, score, small_dam, square, storage_of,
  title, wait_for_dam,
}
import ./helpers/workshop_page {
  can_play, final_verdict, make_small_dam, open_workshop, shape, small_draft, squares, type_at,
  verdict_now,
}

with test_tabs

const marked = `[aria-description="Not in the word list"]`

test "the verdict follows the draft from empty to ready" {
  set_time_limit(120s)
  tab = open_game()
  open_workshop(tab)
  expect final_verdict(tab) == "Water already reaches the village." and not can_play(tab)
  expect shape(tab) == "6 5 Left 3" and squares(tab) == "...... ...... ...... ...... ......"
  tab.click("5 columns")
  tab.click("3 rows")
  type_at(tab, 1, 1, "heart")
  expect final_verdict(tab) == "There’s no safe order." and not can_play(tab)
  type_at(tab, 3, 1, "plxnt")
  expect final_verdict(tab) == "PLXNT isn’t in the word list." and not can_play(tab)
  expect tab.count(css(marked)) == 5 and tab.count(css("{marked}[id^=square-3]")) == 5
  type_at(tab, 3, 3, "A")
  expect final_verdict(tab) == "It’s ready, with par 2."
    and can_play(tab)
    and tab.count(css(marked)) == 0
  expect squares(tab) == "HEART ..... PLANT"
}

test "the spur, the gaps and the valley each change the verdict, and outlast a reload" {
  set_time_limit(120s)
  tab = small_draft()
  tab.click("Spur in column 2")
  expect final_verdict(tab) == "It’s ready, with par 3."
  tab.click("Undo")
  expect final_verdict(tab) == "It’s ready, with par 2."
  tab.click(square(1, 5))
  tab.press("backspace")
  expect final_verdict(tab) == "It’s ready, with par 1."
  type_at(tab, 3, 1, "  ")
  expect final_verdict(tab) == "Water already reaches the valley."
  tab.click("Right")
  expect final_verdict(tab) == "Water already reaches the village."
  tab.reload()
  expect squares(tab) == "HEAR. ..... ..ANT" and shape(tab) == "5 3 Right 3"
  expect final_verdict(tab) == "Water already reaches the village." and tab.is_disabled("Undo")
}

test "a copied link opens the same dam, with its name, in another browser" {
  set_time_limit(120s)
  maker = small_draft()
  maker.type("Name", "<b>Ice & fire</b>")
  maker.click("Copy link")
  copied = maker.copied() else ""
  expect copied.starts_with("http") and copied.contains("{small_dam}&name=")

  tab = open_game("/?{copied.cut('?').1 else ""}", browser: "friend")
  expect title(tab) == "<b>Ice & fire</b>" and score(tab)[1] == "2"
  melt(tab, "12 32")
  expect tab.has_text(css(".news"), "2 melts, right on par.") and best(tab) == "3 of 3 stars"
  follow(tab, "{small_dam}&name=Thaw")
  expect message(tab).starts_with("The lake is free")
  expect homemade(tab) == ["Thaw Par 2, 3 of 3 stars"]
  follow(tab, "/?dam=own-HEART-.....-PLANT-L2")
  expect score(tab)[..2] == ["0", "3"] and best(tab) == "0 of 3 stars" and homemade(tab).size == 2
}

test "a draft that was ready can't be played or sent while its change is being checked" {
  set_time_limit(120s)
  tab = small_draft()
  type_at(tab, 1, 5, " ")
  expect verdict_now(tab) == "Checking…" and not can_play(tab)
}

test "the name is cut to 30 characters, and isn't typed into the dam" {
  set_time_limit(120s)
  tab = small_draft()
  tab.type("Name", "The dam that the beavers built last year")
  expect tab.value("Name") == "The dam that the beavers built"
  tab.reload()
  expect tab.value("Name") == "The dam that the beavers built"
  expect squares(tab) == "HEART ..... PLANT"
}

// Presses Tab until this has the focus, and then presses it.
fn tab_to(tab: BrowserTab, target: Str, key: Str = "enter") {
  for _ in 0..60 {
    if tab.is_focused(target) { return tab.press(key) }
    tab.press("tab")
  }

  panic("Tab never gets to {target}")
}

test "a dam can be made and played by the keyboard alone" {
  set_time_limit(120s)
  tab = open_game()
  tab_to(tab, "Dams")
  tab_to(tab, "Make a dam")
  expect tab.is_focused(square(1, 1))
  tab_to(tab, "5 columns", key: "space")
  tab_to(tab, "3 rows")
  for key in "h e a r z t enter down x o ctrl+z ctrl+z ctrl+shift+z".words() { tab.press(key) }

  expect squares(tab) == "HEART ....X ....."
  for key in "up space enter left left left left left p l a n t".words() { tab.press(key) }

  expect final_verdict(tab) == "It’s ready, with par 2."
  tab_to(tab, "Play")
  wait_for_dam(tab)
  expect tab.address() == small_dam
  for key in "right enter down down enter".words() { tab.press(key) }
  expect best(tab) == "3 of 3 stars"
}

test "nothing that's done in the workshop changes the game, or what's saved of it" {
  set_time_limit(120s)
  tab = open_game("/?dam=2")
  melt(tab, "13 31")
  tab.click("Undo")
  saved = storage_of(tab)
  make_small_dam(tab)
  type_at(tab, 2, 1, "zyrh")
  tab.press("ctrl+z")
  expect squares(tab) == "HEART ZYR.. PLANT"
  tab.click("Clear")
  expect squares(tab) == "..... ..... ....."
  tab.click("Look up a word")
  tab.type("Word", "thaw")
  expect tab.is_visible("THAW is in the list.")
  tab.press("escape")
  expect squares(tab) == "..... ..... ....."

  tab.click("Back to the game")
  expect storage_of(tab).filter((key, _) => key != "crossword-dam-draft") == saved
  expect score(tab)[0] == "1"
  tab.click("Redo")
  melt(tab, "41")
  expect best(tab) == "3 of 3 stars"
}

test "from the workshop, the last game can be picked, and Cancel comes back" {
  set_time_limit(120s)
  tab = open_game("/?workshop")
  pick(tab, "Torrent")
  tab.click("Cancel")
  expect tab.address() == "/?workshop" and tab.is_visible("The workshop")
  pick(tab, "First Thaw")
  expect tab.address() == "/?dam=1" and not tab.is_visible("The workshop")
}

test "two tabs share the draft, and Undo in one loses nothing that the other did" {
  set_time_limit(120s)
  (first, second) = (open_game("/?workshop"), open_game("/?dam=2"))
  first.click("3 rows")
  type_at(first, 1, 1, "at")
  open_workshop(second)
  type_at(second, 3, 1, "o")
  expect squares(first) == "AT.... ...... O....."
  first.click("Undo")
  expect squares(second) == "AT.... ...... ......"
  first.click("Redo")
  expect squares(second) == "AT.... ...... O....."
}

test "a stored draft that's been damaged gives way to a blank one" {
  tab = open_game("/?workshop")
  tab.store(:local, "crossword-dam-draft", each(`{"dam":"own-AT-L9","name":""}`, "[1"))
  tab.reload()
  expect shape(tab) == "6 5 Left 3"
}

fn tap_each(tab: BrowserTab, targets: [Str]) {
  for target in targets { tab.tap(target) }
}

test "a dam can be made, won and removed by touch alone, on a phone" {
  set_time_limit(120s)
  tab = open_game(on_phone: true)
  tap_each(tab, ["Dams", "Make a dam", "5 columns", "3 rows", "H", "E", "A", "R", "T"])
  tap_each(tab, [square(1, 5), "Down", "T", "X", "Backspace", "Gap", "Across", square(3, 1)])
  tap_each(tab, ["P", "L", "A", "N", "T"])
  expect squares(tab) == "HEART ..... PLANT" and final_verdict(tab) == "It’s ready, with par 2."
  tab.tap("Play")
  wait_for_dam(tab)
  tap_each(tab, [square(1, 2), square(3, 2)])
  expect best(tab) == "3 of 3 stars"

  tap_each(tab, ["Dams", "Remove Homemade dam"])
  expect tab.count(css(".homemade li")) == 0
  follow(tab, small_dam)
  expect message(tab).starts_with("The lake is free")
  expect homemade(tab) == ["Homemade dam Par 2, 3 of 3 stars"]
}

test "the largest draft, its keys and its verdict all show on a phone at once" {
  tab = open_game("/?workshop", on_phone: true)
  tap_each(tab, ["9 columns", "8 rows", square(8, 9), "Q"])
  wait(1s)
  expect not tab.overflows_horizontally(css("html"))
  expect tab.bounding_box(square(1, 1)).y >= 0.0 and tab.bounding_box(square(8, 9)).width >= 30.0
  expect tab.bounding_box("Q").width >= 30.0
  undo = tab.bounding_box("Undo")
  expect undo.y + undo.height <= 844.0
}

test "nothing that a restless maker does breaks the page" {
  set_time_limit(120s)
  small_draft().run_random_steps(60)
}

test "a tangled draft is never ready, and no late answer replaces a newer verdict" {
  set_time_limit(120s)
  tab = open_game()
  follow(tab, "/?dam=own-{"A.A.A.A.A-.A.A.A.A.-".repeat(4)}L2")
  expect score(tab)[1] == "4"
  tab.click("Edit a copy")
  type_at(tab, 7, 1, "    a a a")
  type_at(tab, 8, 1, "zero a a ")
  expect verdict_now(tab) == "Checking…" and not can_play(tab)
  if each(false, true) {
    expect final_verdict(tab) == "It’s too tangled to check." and not can_play(tab)
  }

  type_at(tab, 1, 2, "q")
  expect verdict_now(tab) == "AQA and QA aren’t in the word list."
  wait(5s)
  expect verdict_now(tab) == "AQA and QA aren’t in the word list." and not can_play(tab)
}

test "a dam can be made of nine-letter words, and won" {
  set_time_limit(120s)
  tab = open_game()
  open_workshop(tab)
  for button in ["9 columns", "3 rows", "Left", "Spur in column 6"] { tab.click(button) }
  type_at(tab, 1, 1, "waterfall")
  type_at(tab, 3, 1, "snowflake")
  expect final_verdict(tab) == "It’s ready, with par 2."
  tab.click("Spur in column 5")
  expect final_verdict(tab) == "It’s ready, with par 3."
  tab.click("Play")
  wait_for_dam(tab)
  melt(tab, "16 35 31")
  expect best(tab) == "3 of 3 stars"
}

test "Clear leaves the size, the valley, the spur and the name, and can be undone" {
  set_time_limit(120s)
  tab = small_draft()
  tab.click("Right")
  tab.click("Spur in column 2")
  tab.type("Name", "Thaw")
  tab.click("Clear")
  expect squares(tab) == "..... ..... ....." and shape(tab) == "5 3 Right 2"
  expect tab.value("Name") == "Thaw" and final_verdict(tab) == "Water already reaches the village."
  tab.click("Undo")
  expect final_verdict(tab) == "It’s ready, with par 2."
}
