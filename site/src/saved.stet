// The player's progress, in this browser's storage.
import storage
import ./choice { Choice }
import ./progress { Attempt, Progress, Stars }

live slot = storage.slot("crossword-dam", Progress {})

pub live attempt = @slot.value.attempt

pub fn best_on(choice: Choice) -> Stars { @slot.value.stars(choice.key()) }

// `stars` is 0 until the dam is drained.
pub fn record(attempt: Attempt, stars: Stars) {
  @slot.change(it => {
    it.attempt = copy attempt
    it.award(attempt.dam, stars)
  })
}
