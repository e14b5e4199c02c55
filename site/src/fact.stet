// One thing that's saved. A tab can't lock the storage, and its copy may be seconds old, so each
// fact has a key of its own, and is saved without regard to the others.
import json { Json }
import ./play { Play }
import ./rules/grid { Spot }
import ./scoring { Stars, stars_of }
import ./search/advice { Route }

pub const prefix = "crossword-dam/"

pub type Fact =
  | won(dam: Text, stars: Stars)
  | game(SavedGame)
  | last_open(dam: Text)
  | homemade(Entry)

pub Fact is Json { is_saved = true }

// A game on one dam: its key, the row and column of each melt so far, and where its hints lead.
pub data SavedGame {
  dam: Text = "1",
  melts: List<(Int, Int)> = [],
  had_help: Bool = false,
  route: Route = Route(),
}

pub SavedGame is Json

pub spec fn SavedGame.spots(self) -> [Spot] { @melts.map(((row, column)) => Spot { row, column }) }

pub fn saved_game_of(play: Play) -> SavedGame {
  melts = play.dam.melted.map(spot => (spot.row, spot.column))
  SavedGame { dam: play.chosen.choice.key(), melts, had_help: play.had_help, route: play.route }
}

// A homemade dam's place in the list. One that's been removed keeps its entry, since it needs its
// name if it's the last game. One that was opened later has a higher rank, unless two tabs opened
// them at once.
pub data Entry { key dam: Text, name: Text, par: Int, is_listed: Bool = true, rank: Int = 0 }
pub Entry is Json

// Each number of stars has its own key, so that a worse win can't replace a better one.
pub fn Fact.key(self) -> Text {
  match self {
    :won(dam, stars) => "{prefix}won/{stars}/{dam}"
    :game(game) => "{prefix}game/{game.dam}"
    :last_open(_) => "{prefix}last"
    :homemade(entry) => "{prefix}homemade/{entry.dam}"
  }
}

// Whatever the storage holds, saving a fact there loses no win, and no other dam's game or listing.
pub proof fn replaces_only_its_own(stored: Fact, saved: Fact) {
  require stored.key() == saved.key()
  claim match stored {
    :won(_, _) => saved == stored
    :game(before) => saved is :game(after) and after.dam == before.dam
    :last_open(_) => saved is :last_open(_)
    :homemade(before) => saved is :homemade(after) and after.dam == before.dam
  }

  // Each kind of fact has its own letter after the prefix.
  prove stored.key()[prefix.size] == saved.key()[prefix.size]
}

// All that there is to save about a game. It doesn't depend on what's been saved before.
pub fn facts_of(play: Play) -> List<Fact> {
  spec key = play.chosen.choice.key()
  claim result.any(fact => fact is :game(_)) and result.has(:last_open(key))
  claim result.has(:won(key, stars_of(play))) == (stars_of(play) > 0)

  // Stars are saved only for a drained dam, and nothing is saved under another dam's key.
  spec is_drained = play.dam.has_wet(:valley) and not play.dam.has_wet(:village)
  claim every fact in result {
    match fact {
      :won(on, earned) => on == key and earned == stars_of(play) and is_drained
      :game(it) => it.dam == key
        and it.spots() == play.dam.melted
        and it.had_help == play.had_help
        and it.route == play.route
      :last_open(on) => on == key
      :homemade(_) => false
    }
  }

  win_of(play) + [Fact.game(saved_game_of(play)), :last_open(play.chosen.choice.key())]
}

// A dam that has only been opened has no new game to save, and another tab may have.
pub fn facts_on_opening(play: Play) -> List<Fact> {
  claim every fact: Fact {
    result.has(fact) == (facts_of(play).has(fact) and fact is not :game(_))
  }

  win_of(play) + [Fact.last_open(play.chosen.choice.key())]
}

fn win_of(play: Play) -> List<Fact> {
  stars = stars_of(play)
  if stars > 0 { [:won(play.chosen.choice.key(), stars)] } else { [] }
}
