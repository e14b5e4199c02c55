// Opens the dam that the address names, so that links and the Back button work.
import locale
import router
import ./choice { Choice, Chosen, Making }
import ./game
import ./saved

const rounds_between_pauses = 10

// How far along a new dam is, from 0 to 1, while one is being made.
pub var freezing: F64? = none

// Until this is true, the game only has the first dam as a stand-in.
var has_opened = false

live requested = Choice.from_key(router.query("dam") else "")
live last_played = Choice.from_key(saved.last_dam) else Choice.level(0)

pub fn go_to(choice: Choice) {
  if choice != game.choice { router.push("?dam={choice.key()}") }
}

// Returns to the player's game, without the dam that's being made.
pub fn cancel_freezing() {
  instead = if @has_opened {
    game.choice
  } else if @requested == @last_played {
    Choice.level(0)
  } else {
    @last_played
  }

  // Unless it has just been picked, the address may be the only way to its dam, so Back keeps it.
  if @has_opened and router.arrival == :pushed {
    router.return_to("?dam={instead.key()}")
  } else {
    router.push("?dam={instead.key()}")
  }
}

pub fn new_seed() -> u32 { u32(1 + Random.below(999_999)) }

pub fn todays_dam() -> Choice {
  :daily(locale.local_date(Clock.now()) else panic("the clock is outside the calendar"))
}

task open_requested {
  restart on @requested

  @freezing = none
  choice = @requested else {
    router.replace("?dam={@last_played.key()}")
    return
  }

  if @has_opened and choice == game.choice { return }
  chosen = match choice.source() {
    :ready(chosen) => chosen
    :to_freeze(making) => await freeze(making)
  }

  @freezing = none
  @has_opened = true
  game.open(chosen)
}

fn freeze(take start: Making) -> Chosen {
  var making = start
  loop {
    @freezing = making.progress()
    await sleep(1ms)
    for _ in 0..rounds_between_pauses {
      if making.work() is some(chosen) { return chosen }
    }
  }
}
