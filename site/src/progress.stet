// What's kept between visits, and how a drained dam is scored.
import json { Json }
import ./choice { Chosen }
import ./fact { Fact }
import ./play { Play }
import ./rules/grid { Spot }
import ./search/advice { Route }

pub type Stars = Int where 0 <= it <= 3

// This many melts over par still earn two stars.
pub const leeway = 2

pub fn stars_for(melts: Size, par: Size, had_help: Bool) -> Stars {
  claim result >= 1
  claim (result == 3) == (melts <= par and not had_help)
  claim (result == 1) == (melts > par + 2)

  if melts - leeway > Int(par) { 1 } else if melts > par or had_help { 2 } else { 3 }
}

// What a game has earned as it stands.
pub fn stars_of(play: Play) -> Stars {
  claim (result > 0) == (play.dam.has_wet(:valley) and not play.dam.has_wet(:village))

  spec over_par = play.dam.melted.size - play.chosen.puzzle.answer().size
  claim (result == 3) == (result > 0 and over_par <= 0 and not play.had_help)
  claim (result == 1) == (result > 0 and over_par > 2)

  if play.dam.outcome() != :drained { return 0 }
  stars_for(play.dam.melted.size, play.chosen.puzzle.par(), play.had_help)
}

// A game on one dam: its key, the row and column of each melt so far, and where its hints lead.
pub data Attempt {
  dam: Text = "1",
  melts: List<(Int, Int)> = [],
  had_help: Bool = false,
  route: Route = Route(),
}

pub Attempt is Json

spec fn Attempt.spots(self) -> [Spot] { @melts.map(((row, column)) => Spot { row, column }) }

fn attempt_of(play: Play) -> Attempt {
  melts = play.dam.melted.map(spot => (spot.row, spot.column))
  Attempt { dam: play.chosen.choice.key(), melts, had_help: play.had_help, route: play.route }
}

// All that there is to save about a game. It doesn't depend on what's been saved before.
pub fn facts_of(play: Play) -> List<Fact> {
  spec key = play.chosen.choice.key()
  claim result.any(fact => fact is :game(_)) and result.has(:last_open(key))
  claim result.has(:won(key, stars_of(play))) == (stars_of(play) > 0)

  // Stars are saved only for a drained dam, and nothing is saved under another dam's key.
  spec is_drained = play.dam.has_wet(:valley) and not play.dam.has_wet(:village)
  claim every fact in result {
    match fact {
      :won(on, earned) => on == key and earned == stars_of(play) and is_drained
      :game(it) => it.dam == key
        and it.spots() == play.dam.melted
        and it.had_help == play.had_help
        and it.route == play.route
      :last_open(on) => on == key
      :homemade(_) => false
    }
  }

  dam = play.chosen.choice.key()
  stars = stars_of(play)
  game: List<Fact> = [:game(attempt_of(play)), :last_open(dam)]
  if stars > 0 { [Fact.won(dam, stars)] + game } else { game }
}

// Earlier versions saved one of these whole. Other files can only add facts to one.
pub type Progress {
  best: Map<Text, Stars> = Map(),
  // The game on the dam that an earlier version had open last.
  pub readonly attempt: Attempt = Attempt {},
  // The games on other dams.
  set_aside: Map<Text, Attempt> = Map(),
}
  // Nobody loses a star.
  claim every method {
    every key, earned in old @best { @stars(key) >= earned }
  }

pub Progress is Json

pub fn Progress.new() -> Progress {
  claim every key: Text { result.stars(key) == 0 }

  Progress {}
}

pub fn Progress.stars(self, dam: Str) -> Stars { @best.get(dam) else 0 }

fn Progress.attempt_on(self, dam: Str) -> Attempt {
  if @attempt.dam == dam { copy @attempt } else { @set_aside.get(dam) else Attempt { dam } }
}

fn Progress.take_in(edit self, fact: Fact) {
  // Only a game on a dam changes that dam's melts or help, and only a win changes its stars.
  claim every dam: Text {
    @attempt_on(dam)
      == if fact is :game(game) and game.dam == dam { game } else { (old self).attempt_on(dam) }
  }

  claim every dam: Text {
    @stars(dam)
      == max((old self).stars(dam), if fact is :won(on, stars) and on == dam { stars } else { 0 })
  }

  match fact {
    :won(dam, stars) => @best[dam] = max(stars, @stars(dam))
    :game(game) if game.dam == @attempt.dam => @attempt = game
    :game(game) => @set_aside[game.dam] = game
    :last_open(_) | :homemade(_) => {}
  }
}

pub fn Progress.with_facts(take self, facts: [Fact]) -> Progress {
  // Nobody loses a star, in whatever order the facts come.
  claim every dam: Text { result.stars(dam) >= (old self).stars(dam) }
  claim every fact in facts {
    if fact is :won(dam, stars) { result.stars(dam) >= stars }
  }

  // Nor does any dam get stars that weren't won on it.
  claim every dam: Text {
    result.stars(dam) == (old self).stars(dam) or facts.has(:won(dam, result.stars(dam)))
  }

  // A dam's game is one that was saved for it, and an earlier version's only if there's none.
  claim every dam: Text {
    if facts.any(fact => fact is :game(game) and game.dam == dam) {
      facts.has(:game(result.attempt_on(dam))) and result.attempt_on(dam).dam == dam
    } else {
      result.attempt_on(dam) == (old self).attempt_on(dam)
    }
  }

  for fact in facts { @take_in(fact) }
  self
}

// Makes the dam's saved melts again.
pub fn Progress.open(self, take chosen: Chosen) -> Play {
  claim identical(result.chosen, chosen)

  spec saved = @attempt_on((old chosen).choice.key())
  claim result.had_help == saved.had_help and result.has_resumed(saved.spots())
  claim result.route == saved.route

  attempt = @attempt_on(chosen.choice.key())
  melts = attempt.melts.map(((row, column)) => Spot { row, column })
  Play.resume(chosen, melts, attempt.had_help, route: attempt.route)
}

// The game that's saved for this one's dam, or none if it's just this one.
pub fn Progress.other_than(self, play: Play) -> Play? {
  spec saved = @attempt_on(play.chosen.choice.key())
  spec now = result else play
  claim identical(now.chosen, play.chosen)
  claim now.had_help == saved.had_help and now.has_resumed(saved.spots())

  attempt = attempt_of(play)
  if attempt == @attempt_on(attempt.dam) { none } else { @open(play.chosen) }
}

expect [5, 6, 7, 8].map(melts => stars_for(Size(melts), 5, false)) == [3, 2, 2, 1]
expect [5, 7, 8].map(melts => stars_for(Size(melts), 5, true)) == [2, 2, 1]
