// What's kept between visits, and how a drained dam is scored.
import json { Json }

pub type Stars = Int where 0 <= it <= 3

// This many melts over par still earn two stars.
pub const leeway = 2

pub fn stars_for(melts: Size, par: Size, had_help: Bool) -> Stars {
  claim result >= 1
  claim (result == 3) == (melts <= par and not had_help)
  claim (result == 1) == (melts > par + 2)

  if melts - leeway > Int(par) { 1 } else if melts > par or had_help { 2 } else { 3 }
}

// The dam that was open last, by its key, and the row and column of each melt so far.
pub data Attempt { dam: Text = "1", melts: List<(Int, Int)> = [], had_help: Bool = false }
pub Attempt is Json

pub data Progress { best: Map<Text, Stars> = Map(), attempt: Attempt = Attempt {} }
pub Progress is Json

pub fn Progress.stars(self, dam: Str) -> Stars { @best.get(dam) else 0 }

pub fn Progress.award(edit self, dam: Str, stars: Stars) {
  claim @stars(dam) == max(stars, (old self).stars(dam))

  // Nobody loses a star, here or on any other dam.
  claim every key, earned in old @best { @stars(key) >= earned }

  if stars > @stars(dam) { @best[dam] = stars }
}

expect [5, 6, 7, 8].map(melts => stars_for(Size(melts), 5, false)) == [3, 2, 2, 1]
expect [5, 7, 8].map(melts => stars_for(Size(melts), 5, true)) == [2, 2, 1]
