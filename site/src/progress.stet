// What's kept between visits, and how a drained dam is scored.
import json { Json }
import ./choice { Chosen }
import ./play { Play }
import ./rules/grid { Spot }

pub type Stars = Int where 0 <= it <= 3

// This many melts over par still earn two stars.
pub const leeway = 2

pub fn stars_for(melts: Size, par: Size, had_help: Bool) -> Stars {
  claim result >= 1
  claim (result == 3) == (melts <= par and not had_help)
  claim (result == 1) == (melts > par + 2)

  if melts - leeway > Int(par) { 1 } else if melts > par or had_help { 2 } else { 3 }
}

// What a game has earned as it stands.
pub fn stars_of(play: Play) -> Stars {
  claim (result > 0) == (play.dam.has_wet(:valley) and not play.dam.has_wet(:village))

  spec over_par = play.dam.melted.size - play.chosen.puzzle.answer().size
  claim (result == 3) == (result > 0 and over_par <= 0 and not play.had_help)
  claim (result == 1) == (result > 0 and over_par > 2)

  if play.dam.outcome() != :drained { return 0 }
  stars_for(play.dam.melted.size, play.chosen.puzzle.par(), play.had_help)
}

// A game on one dam: its key, and the row and column of each melt so far.
pub data Attempt { dam: Text = "1", melts: List<(Int, Int)> = [], had_help: Bool = false }
pub Attempt is Json

spec fn Attempt.spots(self) -> [Spot] { @melts.map(((row, column)) => Spot { row, column }) }

// Other files can only change one by `record`.
pub type Progress {
  best: Map<Text, Stars> = Map(),
  // The game on the dam that was open last.
  pub readonly attempt: Attempt = Attempt {},
  // The games on other dams, apart from those that were only looked at.
  set_aside: Map<Text, Attempt> = Map(),
}
  // Nobody loses a star.
  claim every method {
    every key, earned in old @best { @stars(key) >= earned }
  }
  // Opening or playing one dam never costs the melts, or clears the help, on another.
  claim every method {
    every dam: Text {
      dam == @attempt.dam or @attempt_on(dam) == (old self).attempt_on(dam)
    }
  }

pub Progress is Json

pub fn Progress.new() -> Progress {
  claim every key: Text { result.stars(key) == 0 }

  Progress {}
}

pub fn Progress.stars(self, dam: Str) -> Stars { @best.get(dam) else 0 }

fn Progress.attempt_on(self, dam: Str) -> Attempt {
  if @attempt.dam == dam { copy @attempt } else { @set_aside.get(dam) else Attempt { dam } }
}

pub fn Progress.record(edit self, play: Play) {
  spec key = play.chosen.choice.key()
  claim @stars(key) == max(stars_of(play), (old self).stars(key))
  claim @attempt.dam == key
  claim @attempt_on(key).spots() == play.dam.melted and @attempt_on(key).had_help == play.had_help

  // Stars are saved only for a drained dam, and only under that dam's key.
  claim every other: Text {
    if @best.get(other) != (old @best).get(other) {
      other == key and play.dam.has_wet(:valley) and not play.dam.has_wet(:village)
    }
  }

  dam = play.chosen.choice.key()
  stars = stars_of(play)
  if stars > @stars(dam) { @best[dam] = stars }
  melts = play.dam.melted.map(spot => (spot.row, spot.column))
  left = replace(edit @attempt, Attempt { dam, melts, had_help: play.had_help })
  if left.melts.is_empty() and not left.had_help {
    _ = @set_aside.swap_remove(left.dam)
  } else {
    @set_aside[left.dam] = left
  }

  _ = @set_aside.swap_remove(dam)
}

// Makes the dam's saved melts again.
pub fn Progress.open(self, take chosen: Chosen) -> Play {
  claim identical(result.chosen, chosen)

  spec saved = @attempt_on((old chosen).choice.key())
  claim result.had_help == saved.had_help and result.has_resumed(saved.spots())

  attempt = @attempt_on(chosen.choice.key())
  melts = attempt.melts.map(((row, column)) => Spot { row, column })
  Play.resume(chosen, melts, attempt.had_help)
}

expect [5, 6, 7, 8].map(melts => stars_for(Size(melts), 5, false)) == [3, 2, 2, 1]
expect [5, 7, 8].map(melts => stars_for(Size(melts), 5, true)) == [2, 2, 1]
