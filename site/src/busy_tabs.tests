// Each tab has its own copy of the storage, which hears of other tabs' saves late, and not at all
// while the tab is busy. Here a busy tab is a browser of its own, whose saves are passed on later.
import test_tabs { BrowserTab }
import ./helpers/game_page {
  best, follow, homemade, melt, new_tab, open_game, score, small_dam, storage_of, watch_it,
}

with test_tabs

data BusyTab { tab: BrowserTab, seen: Map<Text, Text> }

// It sees what `other` has stored so far, and nothing after that.
fn busy_beside(other: BrowserTab, name: Str = "busy") -> BusyTab {
  seen = storage_of(other)
  BusyTab { tab: new_tab(name, seen.map((key, text) => (copy key, copy text))), seen }
}

fn BusyTab.pass_saves_to(self, other: BrowserTab) {
  now = storage_of(@tab)
  for key in @seen.keys() + now.keys() {
    if now.get(key) != @seen.get(key) { other.store(:local, key, now.get(key)) }
  }
}

// Every way that playing saves something. Only the last two are on a dam that the other tab plays.
type Doing = look | melt | undo | start_over | hint | watch | win | look_at_same | win_same_worse

fn Doing.do_in(self, tab: BrowserTab) {
  follow(tab, if self is :look_at_same | :win_same_worse { "/?dam=1" } else { "/?dam=2" })
  match self {
    :look | :look_at_same => {}
    :melt => melt(tab, "31")
    :undo => tab.click("Undo")
    :start_over => tab.click("Start over")
    :hint => tab.click("Hint")
    :watch => watch_it(tab)
    :win => melt(tab, "31 41")
    :win_same_worse => melt(tab, "12 11 24 35")
  }
}

test "whatever a busy tab saves, the stars and games that it hasn't heard of stay" {
  set_time_limit(120s)
  doing = Doing.all[each(0..Doing.all.size)]
  tab = open_game("/?dam=2")
  melt(tab, "13")
  busy = busy_beside(tab)
  follow(tab, small_dam)
  tab.click("Hint")
  melt(tab, "12")
  follow(tab, "/?dam=1")
  melt(tab, "12 24 35")

  doing.do_in(busy.tab)
  busy.pass_saves_to(tab)

  // Of two games on one dam, the one with the later move is kept.
  tab.reload()
  expect best(tab) == "3 of 3 stars"
  expect score(tab)[0] == if doing == :win_same_worse { "4" } else { "3" }
  follow(tab, small_dam)
  melt(tab, "32")
  expect best(tab) == "2 of 3 stars"

  // What the busy tab did is kept too.
  follow(tab, "/?dam=2")
  follow(busy.tab, "/?dam=2")
  expect score(tab) == score(busy.tab) and best(tab) == best(busy.tab)
}

fn listed_names(tab: BrowserTab) -> List<Text> { homemade(tab).map(line => Text(line.cut(' ').0)) }

test "busy tabs that each add, rename or remove a homemade dam undo none of each other's work" {
  set_time_limit(120s)
  (spur_2, spur_4) = ("/?dam=own-HEART-.....-PLANT-L2", "/?dam=own-HEART-.....-PLANT-L4")
  tab = open_game()
  for address in ["{small_dam}&name=Kept", "{spur_2}&name=Old", "{spur_4}&name=Gone"] {
    follow(tab, address)
  }

  var busy = List<BusyTab>()
  for address in [
    "{spur_2}&name=Renamed",
    "/?dam=own-WARRANT-.......-PATTERN-R6&name=One",
    "/?dam=own-PLANET-......-SUNLIT-L4&name=Two",
    "/?dam=2",
  ] {
    other = busy_beside(tab, "busy {busy.size}")
    follow(other.tab, address)
    busy.push(other)
  }

  busy[3].tab.click("Dams")
  busy[3].tab.click("Remove Gone")

  // Each takes its turn at being heard last.
  first = each(0..4)
  for i in 0..4 { busy[(first + i) % 4].pass_saves_to(tab) }
  names = listed_names(tab)
  expect names.sorted() == ["Kept", "One", "Renamed", "Two"] and names.last() == "Kept"
}
