// The player's stars and games, as the facts add them up.
import ./choice { Chosen }
import ./fact { Fact, SavedGame, saved_game_of }
import ./play { Play }
import ./rules/grid { Spot }
import ./scoring { Stars }

// Other files can change one only by adding facts.
pub type Progress {
  best: Map<Text, Stars>,
  games: Map<Text, SavedGame>,
  // The key of the dam that was open last.
  pub readonly last_dam: Text,
}
  // Nobody loses a star.
  claim every method {
    every key, earned in old @best { @stars(key) >= earned }
  }

pub fn Progress.new(
  take best: Map<Text, Stars> = Map(),
  take games: Map<Text, SavedGame> = Map(),
  take last_dam: Text = "1",
) -> Progress {
  claim every dam: Text { result.stars(dam) == (best.get(dam) else 0) }

  Progress { best, games, last_dam }
}

pub fn Progress.stars(self, dam: Str) -> Stars { @best.get(dam) else 0 }

pub fn Progress.game_on(self, dam: Str) -> SavedGame { @games.get(dam) else SavedGame { dam } }

fn Progress.take_in(edit self, fact: Fact) {
  // Only a game on a dam changes that dam's melts or help, and only a win changes its stars.
  claim every dam: Text {
    @game_on(dam)
      == if fact is :game(game) and game.dam == dam { game } else { (old self).game_on(dam) }
  }

  claim every dam: Text {
    @stars(dam)
      == max((old self).stars(dam), if fact is :won(on, stars) and on == dam { stars } else { 0 })
  }

  match fact {
    :won(dam, stars) => @best[dam] = max(stars, @stars(dam))
    :game(game) => @games[game.dam] = game
    :last_open(dam) => @last_dam = dam
    :homemade(_) => {}
  }
}

pub fn Progress.with_facts(take self, facts: [Fact]) -> Progress {
  // Nobody loses a star, in whatever order the facts come.
  claim every dam: Text { result.stars(dam) >= (old self).stars(dam) }
  claim every fact in facts {
    if fact is :won(dam, stars) { result.stars(dam) >= stars }
  }

  // Nor does any dam get stars that weren't won on it.
  claim every dam: Text {
    result.stars(dam) == (old self).stars(dam) or facts.has(:won(dam, result.stars(dam)))
  }

  // A dam's game is one that was saved for it, and the one that it had only if there's none.
  claim every dam: Text {
    if facts.any(fact => fact is :game(game) and game.dam == dam) {
      facts.has(:game(result.game_on(dam))) and result.game_on(dam).dam == dam
    } else {
      result.game_on(dam) == (old self).game_on(dam)
    }
  }

  for fact in facts { @take_in(fact) }
  self
}

// Makes the dam's saved melts again.
pub fn Progress.open(self, take chosen: Chosen) -> Play {
  claim identical(result.chosen, chosen)

  spec saved = @game_on((old chosen).choice.key())
  claim result.had_help == saved.had_help and result.has_resumed(saved.spots())
  claim result.route == saved.route

  game = @game_on(chosen.choice.key())
  melts = game.melts.map(((row, column)) => Spot { row, column })
  Play.resume(chosen, melts, game.had_help, route: game.route)
}

// The game that's saved for this one's dam, or none if it's just this one.
pub fn Progress.other_than(self, play: Play) -> Play? {
  spec saved = @game_on(play.chosen.choice.key())
  spec now = result else play
  claim identical(now.chosen, play.chosen)
  claim now.had_help == saved.had_help and now.has_resumed(saved.spots())

  game = saved_game_of(play)
  if game == @game_on(game.dam) { none } else { @open(play.chosen) }
}
