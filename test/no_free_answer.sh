#!/bin/sh
# Plants ways of giving the answer away, each in a fresh copy of the project, and expects
# `stet check` to refuse each one for the right reason.
set -eu

work=$(mktemp -d)
trap 'rm -rf "$work"' EXIT
status=0

# Draws the `Planted` view from standard input on the page, and expects this in what check prints.
expect() {
  rm -rf "$work/site"
  mkdir "$work/site"
  cp -R package.stet saved "$work"
  cp -R site/src site/public site/index.html site/style.css "$work/site"
  cat >"$work/site/src/planted.stet"
  awk '
    /^import \.\/saved$/ { print "import ./planted { Planted }" }
    { sub("<SafeOrderOffer/>", "&<Planted/>"); print }
  ' site/src/app.stet >"$work/site/src/app.stet"
  (cd "$work" && stet check) >"$work/said" 2>&1 || true
  if ! grep -q "$1" "$work/said"; then
    echo "$2: expected \"$1\", and stet said: $(tail -n 1 "$work/said")"
    status=1
  fi
}

expect "check: passed" "par stays on show" <<'END'
import ./game

pub view Planted() {
  "Par is {game.puzzle.par()}."
}
END

expect "error: private-field" "a view reads the safe order" <<'END'
import ./game

pub view Planted() {
  if game.puzzle.safe_order.first() is some(spot) { "It begins in column {spot.column + 1}. " }
}
END

expect "error: other-route" "a view asks the puzzle for its answer" <<'END'
import ./game

pub view Planted() {
  "Row {game.puzzle.answer()[0].row}"
}
END

expect "error: private-field" "a handler reads the safe order from the list of dams" <<'END'
import ./campaign { levels }

pub view Planted() {
  var row = 0

  <button on.click={@row = levels[1].puzzle.safe_order[0].row}>"Row {@row}"</button>
}
END

expect "error: other-route" "a handler charges the safe order to a spare game" <<'END'
import ./choice { first_dam }
import ./play { Play }

pub view Planted() {
  var spare = Play(first_dam)
  var row = 0

  <button on.click={@row = @spare.reveal_safe_order()[0].row}>"Row {@row}"</button>
}
END

expect "error: other-route" "a handler charges a hint to a spare game" <<'END'
import ./choice { first_dam }
import ./play { Play }

pub view Planted() {
  var spare = Play(first_dam)
  var is_stuck = false

  <button on.click={@is_stuck = @spare.hint() == :dead_end}>"Stuck: {@is_stuck}"</button>
}
END

expect "error: over-limits" "a constant holds a puzzle's answer" <<'END'
import ./campaign { levels }

const row = levels[1].puzzle.answer()[0].row

pub view Planted() {
  "Row {row}"
}
END

expect "error: over-limits" "a constant holds the safe order of a spare game" <<'END'
import ./choice { first_dam }
import ./play { Play }

const row = first_row(Play(first_dam))

fn first_row(take spare: Play) -> Int { spare.reveal_safe_order()[0].row }

pub view Planted() {
  "Row {row}"
}
END

expect "error: over-limits" "a constant holds a hint" <<'END'
import ./campaign { levels }
import ./search/advice { advise }

const hint = advise(levels[1].puzzle.dam)

pub view Planted() {
  if hint is :follow(order) { "Row {order[0].row}" }
}
END

expect "error: over-limits" "a constant holds the solver's answer" <<'END'
import ./campaign { levels }
import ./search/solver { solve }

const answer = solve(levels[1].puzzle.dam, 1000)

pub view Planted() {
  if answer is :found(order) { "Row {order[0].row}" }
}
END

expect "error: other-route" "a handler asks the workshop's search about the game" <<'END'
import ./checking { check_aside }
import ./game
import ./rules/design { Design }

pub view Planted() {
  var is_stuck = false

  fn ask() {
    checked = await check_aside(Design.from_grid(game.dam.grid) else return)
    @is_stuck = checked.verdict is :unready(_)
  }

  <button on.click={await ask()}>"Stuck: {@is_stuck}"</button>
}
END

expect "error: other-route" "a view asks the workshop's verdict for its answer" <<'END'
import ./workshop

pub view Planted() {
  if workshop.verdict is some(:ready(puzzle)) { "Row {puzzle.answer()[0].row}" }
}
END

expect "error: private-field" "a view reads the way that an earlier hint found" <<'END'
import ./choice { first_dam }
import ./saved

pub view Planted() {
  var row = 0

  <button on.click={@row = saved.open(first_dam).route.melts[0].row}>"Row {@row}"</button>
}
END

exit $status
