#!/bin/sh
# Plants ways of giving the answer away, each in a fresh copy of the project, and expects
# `stet check` to refuse each one for the right reason.
set -eu

work=$(mktemp -d)
trap 'rm -rf "$work"' EXIT
status=0

# Draws the `Planted` view from standard input on the page, and expects this in what check prints.
expect() {
  rm -rf "$work/site"
  mkdir "$work/site"
  cp -R package.stet saved "$work"
  cp -R site/src site/public site/index.html site/style.css "$work/site"
  cat >"$work/site/src/planted.stet"
  awk '
    /^import \.\/saved$/ { print "import ./planted { Planted }" }
    { sub("<SafeOrderOffer/>", "&<Planted/>"); print }
  ' site/src/app.stet >"$work/site/src/app.stet"
  (cd "$work" && stet check) >"$work/said" 2>&1 || true
  if ! grep -q "$1" "$work/said"; then
    echo "$2: expected \"$1\", and stet said: $(tail -n 1 "$work/said")"
    status=1
  fi
}

expect "check: passed" "par stays on show" <<'END'
import ./game

pub view Planted() {
  "Par is {game.puzzle.par()}."
}
END

expect "error: private-field" "a view reads the safe order" <<'END'
import ./game

pub view Planted() {
  if game.puzzle.safe_order.first() is some(spot) { "It begins in column {spot.column + 1}. " }
}
END

exit $status
