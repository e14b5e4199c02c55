// The player's progress, in this browser's storage.
import storage
import ./choice { Choice, Chosen }
import ./play { Play }
import ./progress { Progress, Stars }

live slot = storage.slot("crossword-dam", Progress())

// The key of the dam that was open last.
pub live last_dam = @slot.value.attempt.dam

pub fn best_on(choice: Choice) -> Stars { @slot.value.stars(choice.key()) }

pub fn open(chosen: Chosen) -> Play { @slot.value.open(chosen) }

pub fn record(play: Play) { @slot.change(it => it.record(play)) }
