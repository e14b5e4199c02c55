// The player's progress, in this browser's storage.
import storage
import ./choice { Choice, Chosen }
import ./fact { facts_of, facts_on_opening }
import ./link { Link }
import ./old_saves { OldProgress, OldShelf }
import ./play { Play }
import ./scoring { Stars }
import ./store

live old_progress = storage.slot("crossword-dam", OldProgress())
live old_shelf = storage.slot("crossword-dam-homemade", OldShelf())

// These are kept, so that a move doesn't convert the old saves again.
live starting_progress = @old_progress.value.converted()
live starting_shelf = @old_shelf.value.converted()

live progress = @starting_progress.with_facts(store.facts)
live shelf = @starting_shelf.with_facts(store.facts)

pub live last_played = link_to(@progress.last_dam) else Link(:level(0))

pub live homemade = @shelf.listed()

fn link_to(key: Str) -> Link? { Link(try Choice.from_key(key), @shelf.name_of(key)) }

pub fn best_on(choice: Choice) -> Stars { @progress.stars(choice.key()) }

pub fn open(chosen: Chosen) -> Play {
  store.read_again()
  @progress.open(chosen)
}

// The game that another page has saved in this one's place, if there is one.
pub fn in_place_of(play: Play) -> Play? {
  store.read_again()
  @progress.other_than(play)
}

pub fn record(play: Play) { store.save(facts_of(play)) }

pub fn record_opening(play: Play) { store.save(facts_on_opening(play)) }

pub fn list_homemade(link: Link, par: Int) {
  store.save([:homemade(@shelf.listing(link.choice.key(), link.name, par))])
}

pub fn remove_homemade(key: Str) { store.save([:homemade(@shelf.removal(key) else return)]) }
