import random
import ../rules/grid { Grid, Tile }
import ../rules/helpers { at, dam_of }
import ../rules/puzzle { Puzzle }
import ./plain_search { plain_fewest_melts }

test "a letter may have to go only to loosen another" {
  // Only the R is over the valley, and it can't go while it would leave CA.
  expect solve(dam_of("~~~~ CART ##_#"), 100) == :found([at(1, 0), at(1, 2)])
}

test "it won't go by way of the village" {
  expect solve(dam_of("~~~~ CART ^#_^"), 100) == :impossible
}

test "it says when it has run out of patience" {
  expect solve(dam_of("~~~~ CART ##_#"), 1) == :gave_up
}

test "a finished dam needs no search" {
  expect solve(dam_of("~~ .A _^"), 1) == :impossible
  expect solve(dam_of("~~~ .AT _#^"), 1) == :found([])
}

// Only SCREE lets a letter of SCREEN melt, so each one adds positions by the current list alone.
fn behind_screens(count: Int, dam: Str) -> Dam {
  width = dam.find(' ') else panic("a dam has several rows")
  screen = "{"SCREEN".pad_end(width, fill: '.')} {".".repeat(width)} "
  dam_of("{"~".repeat(width)} {screen.repeat(count)}{dam}")
}

const orchid = "ORCHID. A.HE.UP S.INNER I.N.I.O SHALLOW __#^^^^"

test "the added words never make it give up on a dam that it used to solve" {
  dam = behind_screens(6, orchid)
  expect search(dam, 10 * extra_patience, :current) == :gave_up
  expect solve(dam, 10) is :found(order) and Puzzle.verify(dam, order) is not none
}

test "with its extra patience, it finds a shorter order than the original list's" {
  dam = behind_screens(4, "MAKER.W. I..V.RED LADEN.D. L.R.ODD. IRIS..I. O.F.HAND NOTHING. ^^^^#___")
  expect search(dam, 60, :current) == :gave_up
  expect solve(dam, 60, edition: :original) is :found(longer) and longer.size == 8
  expect solve(dam, 60) is :found(order) and order.size == 6 and plain_fewest_melts(dam) == 6
}

test "a dam that it used to give up on, or that has an added word, gets no extra patience" {
  expect solve(behind_screens(3, orchid), 5) == :gave_up
  expect solve(behind_screens(3, "SCREE.. ....... {orchid}"), 10) == :gave_up
}

// The small dams below have too few letters to show this. The largest real one has room for 72.
test "different melts are never taken for the same position" {
  var keys = Set<Text>()
  for second in 0..72 {
    for first in 0..second {
      key = position_key([Size(first), Size(second)])
      expect keys.add(key) and key == position_key([Size(second), Size(first)])
    }

    expect keys.add(position_key([Size(second)]))
  }
}

// Changes one square at a time, and keeps each change that leaves a crossword.
fn small_dam(seed: Int) -> Dam {
  var rng = random.new(seed)
  var dam =
    dam_of(if rng.chance(0.5) { "~~~~ .... .... .... __#^" } else { "~~~~ .... .... .... ^#_#" })
  for _ in 0..300 {
    var grid = copy dam.grid
    spot = at(1 + rng.below(3), rng.below(4))
    tile = if rng.chance(0.02) { Tile.rock } else { Tile.letter("AAEEOOINRSTHM"[rng.below(13)]) }
    grid.put(spot, if rng.chance(0.02) { :gap } else { tile })
    if Dam.of(grid) is some(changed) { dam = changed }
  }

  dam
}

test "it agrees with trying every melt by the real rules" {
  var solved = 0, impossible = 0
  for seed in 0..150 {
    dam = small_dam(seed)
    match solve(dam, 100_000) {
      :found(order) => {
        expect plain_fewest_melts(dam) == order.size
        if order.is_empty() { continue }
        expect Puzzle.verify(dam, order) is not none
        solved += 1
      }
      :impossible => {
        expect plain_fewest_melts(dam) is none
        impossible += 1
      }
      :gave_up => panic("gave up on a small dam")
    }
  }

  expect solved >= 30 and impossible >= 10
}
