// Steps and questions that the workshop's page tests share.
import test_tabs { BrowserTab, becomes_true, css }
import ./game_page { open_game, square, wait_for_squares }

pub fn open_workshop(tab: BrowserTab) {
  tab.click("Dams")
  tab.click("Make a dam")
}

pub fn type_at(tab: BrowserTab, row: Int, column: Int, text: Str) {
  wait_for_squares(tab)
  tab.click(square(row, column))
  for key in text.chars {
    tab.press(if key == ' ' { "space" } else { "{key}" })
  }
}

pub fn verdict_now(tab: BrowserTab) -> Text { tab.texts(css(".verdict [role=status]")).join(" ") }

// Waits for the search, if there is one.
pub fn final_verdict(tab: BrowserTab) -> Text {
  expect becomes_true(5s, () => verdict_now(tab) != "Checking…")
  verdict_now(tab)
}

pub fn can_play(tab: BrowserTab) -> Bool {
  expect tab.is_enabled("Play") == tab.is_enabled("Copy link")
  tab.is_enabled("Play")
}

// Reads the squares back from their labels, as in "HEART ..... PLANT".
pub fn squares(tab: BrowserTab) -> Text {
  var picture = ""
  for i in 1..=tab.count(css(".squares button")) {
    label = tab.name_of(css(".squares button:nth-child({i})"))
    if label.ends_with("column 1") { picture.add(" ") }
    picture.add(if label[1] == ',' { label[..1] } else { "." })
  }

  picture.trim()
}

// The columns, the rows, the valley's side and the spur, as in "5 3 Left 3".
pub fn shape(tab: BrowserTab) -> Text {
  ["Columns", "Rows", "Valley", "Spur"]
    .flat_map(group => tab.texts(css("[aria-label={group}] [aria-pressed=true]")))
    .join(" ")
}

pub fn make_small_dam(tab: BrowserTab) {
  open_workshop(tab)
  tab.click("5 columns")
  tab.click("3 rows")
  type_at(tab, 1, 1, "heart")
  type_at(tab, 3, 1, "plant")
  expect final_verdict(tab) == "It’s ready, with par 2."
}

pub fn small_draft() -> BrowserTab {
  tab = open_game()
  make_small_dam(tab)
  tab
}
