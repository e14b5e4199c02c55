// One thing that's saved. A tab can't lock the storage, and its copy may be seconds old, so each
// fact has a key of its own, and is saved without regard to the others.
import json { Json }
import ./progress { Attempt, Stars }
import ./shelf { Entry }

pub const prefix = "crossword-dam/"

pub type Fact =
  | won(dam: Text, stars: Stars)
  | game(Attempt)
  | last_open(dam: Text)
  | homemade(Entry)

pub Fact is Json { is_saved = true }

// Each number of stars has its own key, so that a worse win can't replace a better one.
pub fn Fact.key(self) -> Text {
  match self {
    :won(dam, stars) => "{prefix}won/{stars}/{dam}"
    :game(attempt) => "{prefix}game/{attempt.dam}"
    :last_open(_) => "{prefix}last"
    :homemade(entry) => "{prefix}homemade/{entry.dam}"
  }
}

pub fn Fact.dam_last_open(self) -> Text? {
  if self is :last_open(dam) { copy dam } else { none }
}

// Whatever the storage holds, saving a fact there loses no win, and no other dam's game or listing.
pub proof fn replaces_only_its_own(stored: Fact, saved: Fact) {
  require stored.key() == saved.key()
  claim match stored {
    :won(_, _) => saved == stored
    :game(before) => saved is :game(after) and after.dam == before.dam
    :last_open(_) => saved is :last_open(_)
    :homemade(before) => saved is :homemade(after) and after.dam == before.dam
  }

  // Each kind of fact has its own letter after the prefix.
  prove stored.key()[prefix.size] == saved.key()[prefix.size]
}
