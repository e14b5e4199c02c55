import test_tabs { css }
import ../helpers/game_page {
  follow, harder_dam, melt, open_game, pick, score, small_dam, wait_for_dam,
}

with test_tabs

test "on a phone, each random dam's size is on one line" {
  set_time_limit(120s)
  tab = open_game()
  tab.resize(each(390, 360), 844)
  tab.click("Dams")
  expect tab.texts(css(".fresh small"))[1..] == ["Random, 6 × 5", "Random, 7 × 7", "Random, 9 × 8"]
  for size in ["6 × 5", "7 × 7", "9 × 8"] {
    // A line of this text is under 20 pixels high.
    expect tab.bounding_box(css(".size", text: size)).height < 20.0
  }

  expect not tab.overflows_horizontally(css("dialog, .fresh .dam, html"))
}

test "any dam can be picked from the list" {
  tab = open_game()
  tab.click("Dams")
  expect tab.count(css(".levels button")) == 18
  expect tab.texts(css(".dam", showing: "Blue Lagoon")) == ["10 Blue Lagoon Par 9"]
  tab.click(css(".dam", showing: "Blue Lagoon"))
  expect tab.is_visible("Dam 10 of 18") and score(tab)[1] == "9"
  expect tab.count(css("dialog")) == 0 and tab.count(css(".squares button")) == 49
}

test "picking the dam that's open doesn't lose its melts" {
  tab = open_game()
  melt(tab, "12")
  pick(tab, "First Thaw")
  expect score(tab)[0] == "1"
}

test "today's dam goes by the date" {
  set_time_limit(120s)
  tab = open_game()
  pick(tab, "Today’s dam")
  wait_for_dam(tab)
  expect tab.address() == "/?dam=2027-03-01" and tab.is_visible("The Daily Dam")
  expect tab.count(css(".squares button")) == 56
}

test "each dam's Remove button is beside it and in the list, however long its name is" {
  set_time_limit(120s)
  tab = open_game("{small_dam}&name={"W".repeat(30)}")
  follow(tab, harder_dam)
  tab.resize(each(390, 1280), 844)
  tab.click("Dams")
  expect not tab.overflows_horizontally(css("dialog, .homemade li, html"))
}
