import ./helpers/dams { chosen_by }
import ./search/plain_search { plain_fewest_melts }

expect Choice.from_key("1") == :level(0) and Choice.from_key("18") == :level(17)
expect Choice.from_key("river-42") == :wild(:river, 42)
expect Choice.from_key(each("", "0", "19", "-1", "one", "sea-1", "river-", "river--1")) is none
expect Choice.from_key("2027-02-30") is none
expect Choice.level(4).key() == "5" and Choice.level(4).caption() == "Dam 5 of 18"
expect Choice.level(16).next(7) == :level(17) and Choice.level(17).next(7) == :wild(:torrent, 7)

test "a key leads back to its dam" (date: Date, kind: Wilderness, seed: u32) {
  for choice in [Choice.daily(date), Choice.wild(kind, seed)] {
    expect Choice.from_key(choice.key()) == choice
  }
}

fn making_of(key: Str) -> Making {
  :to_freeze(making) = Choice.from_key(key)?.source() else panic("{key} isn't made to order")
  making
}

test "every kind of dam freezes without delay, and isn't trivial" {
  set_time_limit(120s)
  for seed in 1..=5 {
    for key in ["brook-{seed}", "river-{seed}", "torrent-{seed}", "2027-01-0{seed}"] {
      var making = making_of(key)
      while making.progress() < 1.0 { _ = making.work() }
      expect making.work() is some(chosen) and chosen.puzzle.par() >= 4
    }
  }
}

test "no daily or wild dam can be drained in fewer melts than its par, by trying every melt" {
  set_time_limit(120s)
  prefix = each("brook-", "river-", "torrent-", "2027-02-")
  for number in 10..15 {
    puzzle = chosen_by("{prefix}{number}").puzzle
    expect plain_fewest_melts(puzzle.dam) == puzzle.par()
  }
}

test "nor can one whose par an added word has lowered" {
  set_time_limit(120s)
  puzzle = chosen_by(each("2027-03-05", "2027-05-01", "torrent-464")).puzzle
  expect plain_fewest_melts(puzzle.dam) == puzzle.par()
}
