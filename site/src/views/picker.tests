import test_tabs { css }
import ../helpers/game_page { open_game }

with test_tabs

test "on a phone, each random dam's size is on one line" {
  set_time_limit(120s)
  tab = open_game()
  tab.resize(each(390, 360), 844)
  tab.click("Dams")
  expect tab.texts(css(".fresh small"))[1..] == ["Random, 6 × 5", "Random, 7 × 7", "Random, 9 × 8"]
  for size in ["6 × 5", "7 × 7", "9 × 8"] {
    // A line of this text is under 20 pixels high.
    expect tab.bounding_box(css(".size", text: size)).height < 20.0
  }

  expect not tab.overflows_horizontally(css("dialog, .fresh .dam, html"))
}
