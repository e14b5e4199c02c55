// Hints. The solver proposes a way on, and the real rules decide whether to pass it along.
import json { Json }
import ../rules/dam { Dam }
import ../rules/grid { Spot }
import ../rules/puzzle { in_turn, replay }
import ./solver { solve }

// `follow` has all the melts that remain, and the player is shown the first.
pub type Advice = follow(List<Spot>) | dead_end | unsure

// This keeps the longest search to a fraction of a second.
const patience = 20_000

// The way that the last hint found, from the game's first melt. A search from partway along it may
// give up, or find only a longer way, so the next hint can fall back on this. It's private, since
// a look at it is help.
pub type Route { melts: List<Spot> = [] }
pub Route is Json

pub fn Route.new() -> Route { Route {} }

pub fn Route.of(dam: Dam, order: [Spot]) -> Route { Route { melts: dam.melted + order } }

// What's left of the route, if that drains this dam.
pub spec fn Route.way_on(self, dam: Dam) -> [Spot]? {
  if dam.melted.size >= @melts.size { return none }
  rest = @melts[dam.melted.size..]
  if in_turn(dam, rest)?.outcome() == :drained { rest } else { none }
}

fn Route.rest_from(self, dam: Dam) -> List<Spot>? {
  claim result == @way_on(dam)

  if dam.melted.size > @melts.size { return none }
  rest = @melts[dam.melted.size..]
  if is_safe_way(dam, rest) { copy rest } else { none }
}

pub fn advise(dam: Dam, route: Route = Route()) -> Advice {
  claim if result is :follow(order) {
    order.size > 0
      and replay(dam, order) is some(end)
      and end.has_wet(:valley)
      and not end.has_wet(:village)
  }

  claim if route.way_on(dam) is some(rest) { result is :follow(order) and order.size <= rest.size }

  found: Advice = match solve(dam, patience) {
    :found(order) if is_safe_way(dam, order) => :follow(order)
    :impossible => :dead_end
    :found(_) | :gave_up => :unsure
  }

  rest = route.rest_from(dam) else return found
  if found is :follow(order) and order.size <= rest.size { found } else { :follow(rest) }
}

fn is_safe_way(dam: Dam, order: [Spot]) -> Bool {
  not order.is_empty() and replay(dam, order) is some(end) and end.outcome() == :drained
}
