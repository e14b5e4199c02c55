// The player's progress, in this browser's storage.
import storage
import ./choice { Choice, Chosen }
import ./link { Link }
import ./play { Play }
import ./progress { Progress, Stars }
import ./shelf { Shelf }

live slot = storage.slot("crossword-dam", Progress())
live shelf = storage.slot("crossword-dam-homemade", Shelf())

// The dam that was open last.
pub live last_played = link_to(@slot.value.attempt.dam) else Link(:level(0))

pub live homemade = @shelf.value.listed()

pub fn link_to(key: Str) -> Link? { Link(try Choice.from_key(key), @shelf.value.name_of(key)) }

pub fn best_on(choice: Choice) -> Stars { @slot.value.stars(choice.key()) }

pub fn open(chosen: Chosen) -> Play { @slot.value.open(chosen) }

pub fn record(play: Play) { @slot.change(it => it.record(play)) }

pub fn list_homemade(link: Link, par: Int) {
  @shelf.change(it => it.put_first(link.choice.key(), link.name, par))
}

pub fn remove_homemade(key: Str) { @shelf.change(it => it.remove(key)) }
