// Gets a dam ready to play, by freezing it or checking it, without holding up the page.
import ./checking { check_aside }
import ./choice { Choice, Chosen, Making }

const rounds_between_pauses = 10

// What stands between the player and the dam that they've asked for. A share is from 0 to 1.
pub type Delay = freezing(share: F64) | checking

pub var delay: Delay? = none

// A caller that stops this partway, or sees it fail, has to end the delay.
pub fn prepare(take choice: Choice) -> Chosen {
  chosen = match choice.source() {
    :ready(ready) => ready
    :to_freeze(making) => await freeze(making)
    :to_check(design) => {
      @delay = :checking
      Chosen.homemade(await check_aside(design))
    }
  }

  end_delay()
  chosen
}

pub fn end_delay() { @delay = none }

fn freeze(take start: Making) -> Chosen {
  var making = start
  loop {
    @delay = :freezing(making.progress())
    await sleep(1ms)
    for _ in 0..rounds_between_pauses {
      if making.work() is some(chosen) { return chosen }
    }
  }
}
