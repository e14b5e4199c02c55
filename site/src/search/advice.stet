// Hints. The solver proposes a way on, and the real rules decide whether to pass it along.
import ../rules/dam { Dam }
import ../rules/grid { Spot }
import ../rules/puzzle { replay }
import ./solver { solve }

// `follow` has all the melts that remain, and the player is shown the first.
pub type Advice = follow(List<Spot>) | dead_end | unsure

// This keeps the longest search to a fraction of a second.
const patience = 20_000

pub fn advise(dam: Dam) -> Advice {
  claim if result is :follow(order) {
    order.size > 0
      and replay(dam, order) is some(end)
      and end.has_wet(:valley)
      and not end.has_wet(:village)
  }

  match solve(dam, patience) {
    :found(order) if is_safe_way(dam, order) => :follow(order)
    :impossible => :dead_end
    :found(_) | :gave_up => :unsure
  }
}

fn is_safe_way(dam: Dam, order: [Spot]) -> Bool {
  not order.is_empty() and replay(dam, order) is some(end) and end.outcome() == :drained
}
