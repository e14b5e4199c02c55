import test_tabs { BrowserTab, css, wait }
import ./helpers/game_page {
  best, follow, harder_dam, homemade, melt, new_tab, open_game, score, small_dam, title,
  wait_for_dam,
}

with test_tabs

fn small_dam_won(name: Str) -> BrowserTab {
  tab = open_game("{small_dam}&name={name}")
  melt(tab, "12 32")
  tab
}

test "a dam is the same under any name, and another if its spur moves" {
  set_time_limit(120s)
  tab = small_dam_won("Ice")
  follow(tab, "{small_dam}&name=Thaw")
  expect tab.has_text(css(".news"), "2 melts, right on par.")
  expect homemade(tab) == ["Thaw Par 2, 3 of 3 stars"]

  follow(tab, harder_dam)
  expect score(tab)[..2] == ["0", "3"] and best(tab) == "0 of 3 stars"
  expect homemade(tab) == ["Homemade dam Par 3, 0 of 3 stars", "Thaw Par 2, 3 of 3 stars"]

  tab.click("Dams")
  tab.click(css(".homemade .dam", showing: "Thaw"))
  wait_for_dam(tab)
  expect tab.address() == "{small_dam}&name=Thaw" and score(tab)[0] == "2"
  expect homemade(tab) == ["Thaw Par 2, 3 of 3 stars", "Homemade dam Par 3, 0 of 3 stars"]
}

test "a removed dam keeps its stars and its game, and only its link lists it again" {
  set_time_limit(120s)
  tab = small_dam_won("Thaw")
  tab.click("Dams")
  tab.click("Remove Thaw")
  tab.click(css(".dam", showing: "Torrent"))
  tab.click("Cancel")
  for address in ["/", "/?dam=19", "/?dam=own-HEART-.....-.....-L3"] {
    follow(tab, address)
    expect title(tab) == "Thaw" and homemade(tab).is_empty()
  }

  follow(tab, "{small_dam}&name=Thaw")
  expect score(tab)[0] == "2" and homemade(tab) == ["Thaw Par 2, 3 of 3 stars"]
}

// Opens or removes one of a few dams.
data Visit { dam: u8, is_removed: Bool }

test "the list that's made from the facts has the latest first" (visits: List<Visit>) {
  earlier = Shelf { entries: ["3", "0", "2"].map(dam => Entry { dam, name: "", par: 1 }) }
  var stored = Map<Text, Fact>(), plain: List<Text> = ["3", "0", "2"]
  for visit in visits {
    dam = "{visit.dam % 6}"
    shelf = earlier.with_facts(stored.values())
    entry = if visit.is_removed {
      shelf.removal(dam) else continue
    } else {
      shelf.listing(dam, "", 1)
    }

    stored[Fact.homemade(entry).key()] = :homemade(entry)
    plain.retain(it => it != dam)
    if not visit.is_removed { plain.insert(0, dam) }
    for facts in [stored.values(), stored.values().reversed()] {
      expect earlier.with_facts(facts).listed().map(it => copy it.dam) == plain
    }
  }
}

test "two tabs that open dams at the same time both get them listed" {
  (first, second) = (new_tab(), new_tab())
  first.visit("{small_dam}&name=One")
  second.visit("{harder_dam}&name=Two")
  wait(1s)
  expect homemade(first).size == 2 and homemade(second) == homemade(first)
  expect title(first) == "One" and title(second) == "Two"
}

test "Back to the game doesn't list a removed dam again, and a reload or the browser's Back does" {
  set_time_limit(120s)
  tab = open_game("{small_dam}&name=Thaw")
  melt(tab, "12")
  for button in ["Dams", "Remove Thaw", "Make a dam", "Back to the game"] { tab.click(button) }
  expect title(tab) == "Thaw" and score(tab)[0] == "1" and homemade(tab).is_empty()
  if each(false, true) {
    tab.back()
    tab.back()
  } else {
    tab.reload()
  }

  wait_for_dam(tab)
  expect homemade(tab) == ["Thaw Par 2, 0 of 3 stars"]
}
