// Steps and questions that the page tests share.
import test_tabs { BrowserTab, becomes_true, css, open_blank_tab, wait }

pub const small_dam = "/?dam=own-HEART-.....-PLANT-L3"
pub const harder_dam = "/?dam=own-HEART-.....-PLANT-L2"

// A tab that hasn't loaded the page yet, whose storage has these keys and texts. The scene is slow
// to paint without a graphics card, so it has few frames.
pub fn new_tab(browser: Str = "tab", stored: [(Text, Text)] = []) -> BrowserTab {
  tab = open_blank_tab(browser: browser)
  tab.set_frame_rate(5)
  for (key, text) in stored { tab.store(:local, key, text) }
  tab
}

pub fn open_game(
  address: Str = "/",
  browser: Str = "tab",
  stored: [(Text, Text)] = [],
  on_phone: Bool = false,
) -> BrowserTab {
  tab = new_tab(browser, stored)
  if on_phone {
    tab.add_touch_screen()
    tab.resize(390, 844)
  }

  follow(tab, address)
  tab
}

// Loads an address, and waits for its dam.
pub fn follow(tab: BrowserTab, address: Str) {
  tab.visit(address)
  wait_for_dam(tab)
}

// Waits while a dam is frozen or checked. Nothing else may be left in its way.
pub fn wait_for_dam(tab: BrowserTab) {
  expect becomes_true(5s, () => tab.count(css(".freezing, .checking")) == 0)
  expect tab.count(css("dialog")) == 0
  wait_for_squares(tab)
}

// Chooses a dam from the list of dams, and doesn't wait for it.
pub fn pick(tab: BrowserTab, name: Str) {
  tab.click("Dams")
  tab.click(css(".dam", showing: name))
}

// Starts the safe order, which makes a melt every 1.1 seconds.
pub fn watch_it(tab: BrowserTab) {
  tab.click("Watch it")
  tab.click("Show me")
}

// This is long enough for a par of 3.
pub fn watch_to_the_end(tab: BrowserTab) {
  watch_it(tab)
  wait(4s)
  expect message(tab).starts_with("That’s the safe order.")
}

// In every page test, rows and columns count from 1, as they do on the page.
pub fn square(row: Int, column: Int) -> Text { css("#square-{row}-{column - 1}") }

// Until a new picture is measured, its squares are one pixel wide, and some are off the screen.
pub fn wait_for_squares(tab: BrowserTab) {
  expect becomes_true(5s, () => tab.bounding_box(square(1, 1)).width > 1.0)
}

// Clicks each square in turn. A square is written as its row and its column, as in "12 24".
pub fn melt(tab: BrowserTab, squares: Str) {
  wait_for_squares(tab)
  for digits in squares.words() { tab.click(square(digits[0] - '0', digits[1] - '0')) }
}

pub fn message(tab: BrowserTab) -> Text { tab.texts(css("aside [role=status]")).join(" ") }

pub fn score(tab: BrowserTab) -> List<Text> { tab.texts(css(".score dd")) }

pub fn best(tab: BrowserTab) -> Text { tab.name_of(css(".score .stars")) }

pub fn title(tab: BrowserTab) -> Text { tab.texts(css(".heading h2")).join(" ") }

// Reads the list of homemade dams, as in "Thaw Par 2, 3 of 3 stars".
pub fn homemade(tab: BrowserTab) -> List<Text> {
  tab.click("Dams")
  var lines = tab.texts(css(".homemade .dam"))
  for i in 0..lines.size {
    lines[i].add(", {tab.name_of(css(".homemade li:nth-child({i + 1}) .stars"))}")
  }

  tab.press("escape")
  lines
}

// All that's in the browser's storage.
pub fn storage_of(tab: BrowserTab) -> Map<Text, Text> {
  Map.of(tab.stored_keys(:local), key => (copy key, tab.stored(:local, key) else ""))
}
