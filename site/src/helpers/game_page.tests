// Steps and questions that the page tests share.
import test_tabs { BrowserTab, becomes_true, css, open_blank_tab }

pub const small_dam = "/?dam=own-HEART-.....-PLANT-L3"

// The scene is slow to paint without a graphics card, so these tabs have few frames.
pub fn open_game(address: Str = "/", browser: Str = "tab") -> BrowserTab {
  tab = open_blank_tab(browser: browser)
  tab.set_frame_rate(5)
  tab.visit(address)
  tab
}

// The storage has these keys and texts before the page first loads.
pub fn open_game_with(address: Str, stored: [(Str, Str)]) -> BrowserTab {
  tab = open_blank_tab()
  tab.set_frame_rate(5)
  for (key, text) in stored { tab.store(:local, key, text) }
  follow(tab, address)
  tab
}

pub fn wait_for_ice(tab: BrowserTab) {
  expect becomes_true(5s, () => tab.count(css("dialog")) == 0)
}

// Rows and columns are as in the rules, where the lake is row 0 and the first column is 0.
pub fn square(row: Int, column: Int) -> Text { css("#square-{row}-{column}") }

// A new picture's squares have no size until its first frame.
pub fn wait_for_squares(tab: BrowserTab) {
  expect becomes_true(5s, () => tab.bounding_box(square(1, 0)).width > 0.0)
}

// Clicks each square in turn. A square is written as its row and its column, as in "11 23".
pub fn melt(tab: BrowserTab, squares: Str) {
  wait_for_squares(tab)
  for digits in squares.words() { tab.click(square(digits[0] - '0', digits[1] - '0')) }
}

pub fn message(tab: BrowserTab) -> Text { tab.texts(css("aside [role=status]")).join(" ") }

pub fn score(tab: BrowserTab) -> List<Text> { tab.texts(css(".score dd")) }

pub fn best(tab: BrowserTab) -> Text { tab.name_of(css(".score .stars")) }

pub fn title(tab: BrowserTab) -> Text { tab.texts(css(".heading h2")).join(" ") }

// Loads an address, and waits until its dam has been checked.
pub fn follow(tab: BrowserTab, address: Str) {
  tab.visit(address)
  wait_for_ice(tab)
}

// Reads the list of homemade dams, as in "Thaw Par 2, 3 of 3 stars".
pub fn homemade(tab: BrowserTab) -> List<Text> {
  tab.click("Dams")
  var lines = tab.texts(css(".homemade .dam"))
  for i in 0..lines.size {
    lines[i].add(", {tab.name_of(css(".homemade li:nth-child({i + 1}) .stars"))}")
  }

  tab.press("escape")
  lines
}

// All that's in the browser's storage.
pub fn storage_of(tab: BrowserTab) -> Map<Text, Text> {
  Map.of(tab.stored_keys(:local), key => (copy key, tab.stored(:local, key) else ""))
}
