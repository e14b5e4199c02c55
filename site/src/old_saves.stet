// What earlier versions saved, each as one whole value. It's read, and is never written again.
// No other file knows these layouts.
import json { Json }
import ./fact { Entry, SavedGame }
import ./progress { Progress }
import ./scoring { Stars }
import ./shelf { Shelf }

data OldGame { dam: Text = "1", melts: List<(Int, Int)> = [], had_help: Bool = false }

// saved/ records a route here, but routes came after the last version that wrote this layout.
OldGame is Json { removed = ["route"] }

fn OldGame.converted(self, dam: Str) -> SavedGame {
  SavedGame { dam, melts: @melts, had_help: @had_help }
}

pub type OldProgress {
  best: Map<Text, Stars> = Map(),
  // The game on the dam that was open last.
  attempt: OldGame = OldGame {},
  // The games on other dams.
  set_aside: Map<Text, OldGame> = Map(),
}

pub OldProgress is Json

pub fn OldProgress.new() -> OldProgress {
  claim result.best.is_empty()

  OldProgress {}
}

pub fn OldProgress.converted(self) -> Progress {
  claim result.last_dam == @attempt.dam
  claim every dam: Text { result.stars(dam) == (@best.get(dam) else 0) }
  claim every dam: Text {
    game = if dam == @attempt.dam { @attempt } else { @set_aside.get(dam) else OldGame {} }
    result.game_on(dam) == SavedGame { dam, melts: game.melts, had_help: game.had_help }
  }

  // After a move, the page compares the games in order until one has changed, so the likeliest goes
  // first.
  var games = Map<Text, SavedGame>()
  games[@attempt.dam] = @attempt.converted(@attempt.dam)
  for dam, game in @set_aside {
    invariant games.get(@attempt.dam) == @attempt.converted(@attempt.dam)
    invariant every key: Text {
      key == @attempt.dam
        or games.get(key) == if _rest.has(key) { none } else { @set_aside.get(key)?.converted(key) }
    }

    if dam != @attempt.dam { games[dam] = game.converted(dam) }
  }

  Progress(best: @best, games: games, last_dam: @attempt.dam)
}

data OldEntry { dam: Text, name: Text, par: Int, is_listed: Bool = true }

// saved/ records a rank here, but ranks came after the last version that wrote this layout.
OldEntry is Json { removed = ["rank"] }

// The latest is first.
pub type OldShelf { entries: List<OldEntry> = [] }
pub OldShelf is Json

pub fn OldShelf.new() -> OldShelf { OldShelf {} }

// These all have the lowest rank, so they stay in their order, below any that's opened since.
pub fn OldShelf.converted(self) -> Shelf {
  claim result.listed().map(it => (it.dam, it.name, it.par))
    == @entries.filter(it => it.is_listed).map(it => (it.dam, it.name, it.par))

  Shelf(@entries.map(it => Entry {
    dam: it.dam,
    name: it.name,
    par: it.par,
    is_listed: it.is_listed,
  }))
}
