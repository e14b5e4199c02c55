// What a hint says, what it costs, and where following the hints leads.
import json
import test_tabs { BrowserTab, css }
import ./fact { Fact, facts_of }
import ./helpers/dams { chosen_by }
import ./helpers/game_page { follow, melt, message, open_game, score }
import ./play { Play }
import ./progress { Progress }
import ./rules/grid { Spot }
import ./rules/helpers { at }

test "a hint names the next melt from wherever the player has got to, and costs a star"
    with test_tabs {
  tab = open_game()
  tab.click("Hint")
  expect message(tab) == "Melt the P in row 1, column 2. That leaves 2 to go."
  melt(tab, "12 24")
  tab.press("h")
  expect message(tab) == "Melt the D in row 3, column 5. It’s the last one."

  // Reloading doesn't hide the hint.
  tab.reload()
  melt(tab, "35")
  expect tab.has_text(css(".news"), "3 melts, right on par, with help.")
  expect tab.name_of(css(".news .stars")) == "2 of 3 stars" and tab.is_disabled("Hint")

  tab.click("Start over")
  melt(tab, "12 24 35")
  expect tab.name_of(css(".news .stars")) == "3 of 3 stars"
}

test "a hint can be cleared by starting over, even before the first melt" with test_tabs {
  tab = open_game()
  tab.click("Hint")
  tab.click("Start over")
  melt(tab, "12 24 35")
  expect tab.name_of(css(".news .stars")) == "3 of 3 stars"
}

test "a hint says so when the player has gone wrong" with test_tabs {
  tab = open_game("/?dam=15")
  melt(tab, "15")
  tab.click("Hint")
  expect message(tab).starts_with("There’s no safe way through from here.")
}

test "a hint that finds no way through still costs a star, even after a reload" with test_tabs {
  tab = open_game("/?dam=15")
  melt(tab, "15")
  tab.click("Hint")
  if each(false, true) { tab.reload() }
  tab.click("Undo")
  melt(tab, "38 47 45 27 25 23 22 21 31 51 61 71")
  expect tab.has_text(css(".news"), "12 melts, right on par, with help.")
  expect tab.name_of(css(".score .stars")) == "2 of 3 stars"
}

// On these two, the search gives up partway along the way that it first found.
const par_10 =
  "own-LADDER.AT-......O.R-A.O.....A-.D.BAD..D-HAS..I.WE-IMPACT...-V.A..CLAP-ENRICH.T.-R5"

const par_11 =
  "own-LADDER.O.-......A.P-O.A.....O-.D.BAD..P-HAS..I.ME-IMPACT.E.-..A..CLAP-ENRICH.N.-R5"

fn follow_a_hint(tab: BrowserTab) {
  tab.click("Hint")
  hint = message(tab)
  expect hint.starts_with("Melt the ")
  [row, column, ..] = hint.bytes.filter(it => it.is_digit()) else panic("a hint names a square")
  melt(tab, "{row - '0'}{column - '0'}")
}

test "each hint names a melt, and following them wins on par" with test_tabs {
  set_time_limit(240s)
  (key, par) = each((par_10, 10), (par_11, 11))
  tab = open_game()
  follow(tab, "/?dam={key}")
  expect score(tab)[1] == "{par}"
  follow_a_hint(tab)
  if key == par_11 { follow(tab, "/") }
  for _ in 1..par { follow_a_hint(tab) }
  expect tab.has_text(css(".news"), "{par} melts, right on par, with help.")
}

fn reloaded(play: Play) -> Play {
  facts = facts_of(play).map(fact => json.decode<Fact>(json.encode(fact)))
  Progress().with_facts(facts).open(play.chosen)
}

test "from any first hint, each has fewer to go until the lake is drained, even across reloads" {
  set_time_limit(240s)
  chosen = chosen_by(each(par_10, par_11))

  // The player may have begun by themselves.
  begun: List<Spot> = each([], [at(1, 7)], [at(2, 6)])
  var play = Play.resume(chosen, begun, false)
  expect play.dam.melted == begun
  :follow(promised) = play.hint() else panic("there's a way through from here")
  var order = promised
  loop {
    play.melt(order[0])
    if play.dam.outcome() == :drained { break }
    play = reloaded(play)
    :follow(rest) = play.hint() else panic("the hints ran out")
    expect rest.size < order.size
    order = rest
  }
}
