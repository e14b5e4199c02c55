import ./freezing { puzzle_behind }
import ./search/plain_search { plain_fewest_melts }

expect Choice.from_key("1") == :level(0) and Choice.from_key("18") == :level(17)
expect Choice.from_key("river-42") == :wild(:river, 42)
expect Choice.from_key(each("", "0", "19", "-1", "one", "sea-1", "river-", "river--1")) is none
expect Choice.from_key("2027-02-30") is none
expect Choice.level(4).key() == "5" and Choice.level(4).caption() == "Dam 5 of 18"
expect Choice.level(16).next(7) == :level(17) and Choice.level(17).next(7) == :wild(:torrent, 7)

test "a key leads back to its dam" (date: Date, kind: Wilderness, seed: u32) {
  for choice in [Choice.daily(date), Choice.wild(kind, seed)] {
    expect Choice.from_key(choice.key()) == choice
  }
}

fn freezer_for(key: Str) -> Freezer {
  :to_freeze(freezer) = Choice.from_key(key)?.source() else panic("{key} isn't made to order")
  freezer
}

test "every kind of dam freezes without delay, and isn't trivial" {
  set_time_limit(120s)
  for seed in 1..=5 {
    for key in ["brook-{seed}", "river-{seed}", "torrent-{seed}", "2027-01-0{seed}"] {
      var freezer = freezer_for(key)
      while freezer.progress() < 1.0 { _ = freezer.work() }
      expect freezer.work() is some(puzzle) and puzzle.par() >= 4
    }
  }
}

test "no daily or wild dam can be drained in fewer melts than its par, by trying every melt" {
  set_time_limit(120s)
  prefix = each("brook-", "river-", "torrent-", "2027-02-")
  for number in 10..15 {
    puzzle = puzzle_behind("{prefix}{number}")
    expect plain_fewest_melts(puzzle.dam) == puzzle.par()
  }
}
