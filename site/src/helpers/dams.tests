// The dam that a key names, frozen or checked if need be, for tests that have no page.
import ../choice { Choice, Chosen }
import ../search/verdict { check_design }

pub fn chosen_by(key: Str) -> Chosen {
  match Choice.from_key(key)?.source() else panic("{key} names no dam") {
    :ready(chosen) => chosen
    :to_freeze(start) => {
      var making = start
      for _ in 0..500 {
        if making.work() is some(chosen) { return chosen }
      }

      panic("no dam came of {key}")
    }
    :to_check(design) => Chosen.homemade(check_design(design)) catch _ {
      panic("{key} isn't ready")
    }
  }
}
