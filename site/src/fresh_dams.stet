// What picks a fresh dam: the clock for the daily one, and chance for a wild one.
import locale
import ./choice { Choice }

pub fn new_seed() -> u32 { u32(1 + Random.below(999_999)) }

pub fn todays_dam() -> Choice {
  :daily(locale.local_date(Clock.now()) else panic("the clock is outside the calendar"))
}
