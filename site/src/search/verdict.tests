import random
import ../campaign { levels }
import ../helpers/dams { chosen_by }
import ../notice { fault_text }
import ../rules/helpers { at, design_of }
import ../rules/words
import ./advice { advise }
import ./plain_search { plain_fewest_melts }

fn said_of(key: Str) -> Text {
  match check_design(design_of(key)).verdict {
    :unready(fault) => fault_text(fault)
    :ready(puzzle) => "Par {puzzle.par()}"
  }
}

test said_of {
  "own-......-......-......-......-......-L3" => "Water already reaches the village."
  "own-HEART-.....-.....-L3"                  => "There’s no safe order."
  "own-HEART-.....-PLXNT-L3"                  => "PLXNT isn’t in the word list."
  "own-HEART-.....-PLANT-L3"                  => "Par 2"
  "own-HEART-.....-PLANT-L2"                  => "Par 3"
  "own-HEAR.-.....-PLANT-L3"                  => "Par 1"
  "own-HEAR.-.....-..ANT-L3"                  => "Water already reaches the valley."
  "own-HEAR.-.....-..ANT-R3"                  => "Water already reaches the village."
  "own-HORNET-O..E.H-R..A.E-NEARLY-R3"        => "Par 2"

  // Each of these has an added word, or is quicker by way of one.
  "own-WATERFALL-.........-SNOWFLAKE-L6"      => "Par 2"
  "own-WATERFALL-.........-SNOWFLAKE-L5"      => "Par 3"
  "own-HAPPY.ART-.....A...-BIRTHDAY.-R8"      => "Par 1"
  "own-WARRANT-.......-PATTERN-R6"            => "Par 2"
  "own-PLANET-......-SUNLIT-L4"               => "Par 2"
  "own-ZEBRAS-......-MINERS-L4"               => "ZEBRAS and MINERS aren’t in the word list."

  // These leak too, but the words come first, and each is named once.
  "own-QQ..-Q...-....-L2"                     => "QQ isn’t in the word list."
  "own-AT.Z-...X-ZQ..-L2"                     => "ZX and ZQ aren’t in the word list."
}

test "a dam with a great many positions is solved if it's easy, and otherwise given up on" {
  top = "own-" + "A.A.A.A.A-.A.A.A.A.-".repeat(3)
  expect said_of("{top}A.A.A.A.A-.A.A.A.A.-L2") == "Par 4"
  expect said_of("{top}....A.A.A-ZERO.A.A.-L2") == "It’s too tangled to check."
}

fn is_ready_when_copied(original: Puzzle) -> Bool {
  design = Design.from_grid(original.dam.grid) else return false
  check_design(design).verdict is :ready(puzzle) and puzzle.par() == original.par()
}

test "a copy of any of our dams is ready, with the same par" {
  set_time_limit(120s)
  for level in levels { expect is_ready_when_copied(level.puzzle) }
  for prefix in ["brook-", "river-", "torrent-", "2027-01-0"] {
    for seed in 1..=3 {
      expect is_ready_when_copied(chosen_by("{prefix}{seed}").puzzle)
    }
  }
}

// Changes one square at a time, and keeps nearly only the changes that leave a crossword.
fn small_design(seed: Int) -> Design {
  var rng = random.new(seed)
  var grid = design_of("own-....-....-....-{["L2", "L3", "R2", "R3"][seed % 4]}").grid()
  for _ in 0..5 + rng.below(60) {
    var changed = copy grid
    spot = at(1 + rng.below(3), rng.below(4))
    changed.put(spot, :letter("AAEEOOINRSTHM"[rng.below(13)]))
    if Dam.of(changed) is not none or rng.chance(0.01) { grid = changed }
  }

  Design.from_grid(grid) else panic("only the ice has changed")
}

// Each stretch of a row or a column that's between gaps, has two letters and isn't a word.
fn plain_non_words(design: Design) -> List<Text> {
  columns = List.filled_by(design.width(), i => design.rows.map(row => row[i]).utf8_lossy())
  pieces = (design.rows + columns).join(".").split_text(".").map(piece => Text(piece))
  pieces.filter(piece => piece.size > 1 and not words.is_word(piece)).sorted()
}

test "the verdict agrees with splitting the lines at their gaps, and with trying every melt" {
  set_time_limit(120s)
  var counts = List.filled(5, 0)
  for seed in 0..400 {
    design = small_design(seed)
    dam = Dam.of(design.grid())
    match check_design(design).verdict {
      :unready(:not_words(runs)) => {
        expect runs.map(run => copy run.letters).sorted() == plain_non_words(design)
        counts[0] += 1
      }
      :unready(:wet_village) => counts[1] += 1
      :unready(:wet_valley) => counts[2] += 1
      :unready(:no_safe_order) => {
        expect dam is some(it) and plain_fewest_melts(it) is none
        counts[3] += 1
      }
      :unready(:too_tangled) => panic("gave up on a small dam")
      :ready(puzzle) => {
        expect dam is some(it) and plain_fewest_melts(it) == puzzle.par()
        counts[4] += 1
      }
    }

    expect (dam is not none) == plain_non_words(design).is_empty()
  }

  expect counts.all(count => count >= 10)
}

// The original list solves this in under 20,000 positions, and SCREE takes it past 30,000.
test "a dam that was ready still is, and has hints, though the added words make its search longer" {
  set_time_limit(120s)
  key = "own-SCREEN.A.-......A.A-A.A......-.D.BAD.AT-HAS..I.WE-IMPACT.AM-V.A..CLIP-ENRICH.TO-R5"
  puzzle = chosen_by(key).puzzle
  expect puzzle.par() == 11
  expect advise(puzzle.dam) is :follow(order) and order.size == 11
}
