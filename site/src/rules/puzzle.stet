// A dam together with an order of melting that's known to be safe.
import ./dam { Dam }
import ./grid { Spot }

// Other files can't build one, so every Puzzle has been through `Puzzle.verify`.
pub type Puzzle { pub readonly dam: Dam, safe_order: List<Spot> }
  // There's something to do.
  claim @dam.outcome() == :holding and @dam.melted.is_empty()
  // Every melt in the order is allowed. Water is then in the valley, and none is in the village.
  claim replay(@dam, @safe_order) is some(end)
    and end.has_wet(:valley)
    and not end.has_wet(:village)

// Returns none unless the order drains the dam safely.
pub fn Puzzle.verify(take dam: Dam, take order: List<Spot>) -> Puzzle? {
  claim (result is not none)
    == (dam.outcome() == :holding
      and dam.melted.is_empty()
      and replay(dam, order)?.outcome() == :drained)
  claim if result is some(puzzle) { puzzle.dam == dam and puzzle.safe_order == order }

  if dam.outcome() != :holding or not dam.melted.is_empty() { return none }
  end = try replay(dam, order)
  if end.outcome() != :drained { return none }
  Puzzle { dam, safe_order: order }
}

// A look at this is help, so package.stet and app.stet say who may call it.
pub fn Puzzle.answer(self) -> List<Spot> {
  claim result == @safe_order

  copy @safe_order
}

// The number of melts to aim for.
pub fn Puzzle.par(self) -> Size { @safe_order.size }

// The dam after these melts, or none if one of them is refused.
pub fn replay(start: Dam, order: [Spot]) -> Dam? {
  claim if result is some(end) {
    end.melted == start.melted + order and end.follows_from(start)
  }

  claim if result is some(end) {
    every spot: Spot {
      end.grid.at(spot) == if order.has(spot) { :gap } else { start.grid.at(spot) }
    }
  }

  claim identical(result, in_turn(start, order))

  var dam = copy start
  for i, spot in order {
    invariant identical(in_turn(start, order), in_turn(dam, order[i..]))

    dam.melt(spot) catch _ { return none }
  }

  dam
}

// The same, a melt at a time, which shows that the rest of a safe order is safe after its first.
pub spec fn in_turn(dam: Dam, order: [Spot]) -> Dam? {
  decreases order.size

  first = order.first() else return dam
  in_turn(try after_melt(dam, first), order[1..])
}

fn after_melt(take dam: Dam, spot: Spot) -> Dam? {
  dam.melt(spot) catch _ { return none }
  dam
}
