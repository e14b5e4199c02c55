// Opens the dam that the address names, so that links and the Back button work.
import locale
import router
import ./choice { Choice }
import ./game
import ./rules/puzzle { Puzzle }
import ./saved
import ./search/freezer { Freezer }

const rounds_between_pauses = 10

// How far along a new dam is, from 0 to 1, while one is being made.
pub var freezing: F64? = none

// Until this is true, the game only has the first dam as a stand-in.
var has_opened = false

live requested = Choice.from_key(router.query("dam") else "")

pub fn go_to(choice: Choice) {
  if choice != game.choice { router.push("?dam={choice.key()}") }
}

pub fn stay_here() { router.replace("?dam={game.choice.key()}") }

pub fn new_seed() -> u32 { u32(1 + Random.below(999_999)) }

pub fn todays_dam() -> Choice {
  :daily(locale.local_date(Clock.now()) else panic("the clock is outside the calendar"))
}

task open_requested {
  restart on @requested

  @freezing = none
  choice = @requested else {
    last = Choice.from_key(saved.attempt.dam) else Choice.level(0)
    router.replace("?dam={last.key()}")
    return
  }

  if @has_opened and choice == game.choice { return }
  puzzle = match choice.source() {
    :ready(puzzle) => puzzle
    :to_freeze(freezer) => await freeze(freezer)
  }

  @freezing = none
  @has_opened = true
  game.open(choice, puzzle)
}

fn freeze(take start: Freezer) -> Puzzle {
  var freezer = start
  loop {
    @freezing = freezer.progress()
    await sleep(1ms)
    for _ in 0..rounds_between_pauses {
      if freezer.work() is some(puzzle) { return puzzle }
    }
  }
}
