// Following the hints, on dams where the search gives up partway.
import json
import test_tabs { BrowserTab, css }
import ./fact { Fact }
import ./helpers/dams { chosen_by }
import ./helpers/game_page { follow, melt, message, open_game, score }
import ./play { Play }
import ./progress { Progress, facts_of }
import ./rules/grid { Spot }
import ./rules/helpers { at }

const par_10 =
  "own-LADDER.AT-......O.R-A.O.....A-.D.BAD..D-HAS..I.WE-IMPACT...-V.A..CLAP-ENRICH.T.-R5"

const par_11 =
  "own-LADDER.O.-......A.P-O.A.....O-.D.BAD..P-HAS..I.ME-IMPACT.E.-..A..CLAP-ENRICH.N.-R5"

fn follow_a_hint(tab: BrowserTab) {
  tab.click("Hint")
  hint = message(tab)
  expect hint.starts_with("Melt the ")
  [row, column, ..] = hint.bytes.filter(it => it.is_digit()) else panic("a hint names a square")
  melt(tab, "{row - '0'}{column - '0'}")
}

test "each hint names a melt, and following them wins on par" with test_tabs {
  set_time_limit(240s)
  (key, par) = each((par_10, 10), (par_11, 11))
  tab = open_game()
  follow(tab, "/?dam={key}")
  expect score(tab)[1] == "{par}"
  follow_a_hint(tab)
  if key == par_11 { follow(tab, "/") }
  for _ in 1..par { follow_a_hint(tab) }
  expect tab.has_text(css(".news"), "{par} melts, right on par, with help.")
}

fn reloaded(play: Play) -> Play {
  facts = facts_of(play).map(fact => json.decode<Fact>(json.encode(fact)))
  Progress().with_facts(facts).open(play.chosen)
}

test "from any first hint, each has fewer to go until the lake is drained, even across reloads" {
  set_time_limit(240s)
  chosen = chosen_by(each(par_10, par_11))

  // The player may have begun by themselves.
  begun: List<Spot> = each([], [at(1, 7)], [at(2, 6)])
  var play = Play.resume(chosen, begun, false)
  expect play.dam.melted == begun
  :follow(promised) = play.hint() else panic("there's a way through from here")
  var order = promised
  loop {
    play.melt(order[0])
    if play.dam.outcome() == :drained { break }
    play = reloaded(play)
    :follow(rest) = play.hint() else panic("the hints ran out")
    expect rest.size < order.size
    order = rest
  }
}
