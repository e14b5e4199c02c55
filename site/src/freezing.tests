// Makes the dam that a key names, for tests that have no page.
import ./choice { Choice }
import ./rules/puzzle { Puzzle }

pub fn puzzle_behind(key: Str) -> Puzzle {
  match Choice.from_key(key)?.source() else panic("{key} names no dam") {
    :ready(puzzle) => puzzle
    :to_freeze(start) => {
      var freezer = start
      for _ in 0..500 {
        if freezer.work() is some(puzzle) { return puzzle }
      }

      panic("no dam came of {key}")
    }
  }
}
