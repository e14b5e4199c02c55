// How a drained dam is scored.
import ./play { Play }

pub type Stars = Int where 0 <= it <= 3

// This many melts over par still earn two stars.
pub const leeway = 2

pub fn stars_for(melts: Size, par: Size, had_help: Bool) -> Stars {
  claim result >= 1
  claim (result == 3) == (melts <= par and not had_help)
  claim (result == 1) == (melts > par + 2)

  if melts - leeway > Int(par) { 1 } else if melts > par or had_help { 2 } else { 3 }
}

// What a game has earned as it stands.
pub fn stars_of(play: Play) -> Stars {
  claim (result > 0) == (play.dam.has_wet(:valley) and not play.dam.has_wet(:village))

  spec over_par = play.dam.melted.size - play.chosen.puzzle.answer().size
  claim (result == 3) == (result > 0 and over_par <= 0 and not play.had_help)
  claim (result == 1) == (result > 0 and over_par > 2)

  if play.dam.outcome() != :drained { return 0 }
  stars_for(play.dam.melted.size, play.chosen.puzzle.par(), play.had_help)
}

expect [5, 6, 7, 8].map(melts => stars_for(Size(melts), 5, false)) == [3, 2, 2, 1]
expect [5, 7, 8].map(melts => stars_for(Size(melts), 5, true)) == [2, 2, 1]
