// One player's go at one dam. The page keeps a Play, so no handler can break what's claimed here.
import ./choice { Chosen }
import ./rules/dam { Dam, Refusal }
import ./rules/grid { Spot }
import ./rules/puzzle { replay }
import ./search/advice { Advice, Route, advise }

// A point in a game's history. It has no dam, so all that comes back goes through the rules again.
data Position { melts: List<Spot>, had_help: Bool }

pub type Play {
  pub readonly chosen: Chosen,
  pub readonly dam: Dam,
  // Whether the player has had a hint or seen the safe order. Starting over clears it, and going
  // back to melts that had help brings it back.
  pub readonly had_help: Bool,
  // The way that the last hint found. It outlasts Undo and Start over, since only a hint uses it.
  pub readonly route: Route = Route(),
  // Where Undo and Redo lead. The nearest of each is last.
  earlier: List<Position> = [],
  later: List<Position> = [],
}
  // The dam is its puzzle's dam after the listed melts, each of which the rules allowed.
  claim @dam.follows_from(@chosen.puzzle.dam)
  // So no letter has gone without being counted, and no other square has changed.
  claim every spot: Spot {
    @dam.grid.at(spot)
      == if @dam.melted.has(spot) { :gap } else { @chosen.puzzle.dam.grid.at(spot) }
  }
  claim every method { identical(@chosen, old @chosen) }
  claim every method except [hint] { @route == old @route }
  // Help can't be undone.
  claim every method except [start_over] { @had_help or not old @had_help }
  // Melts that had help never lose it. The only way to new melts without help is to make them.
  claim every pub method except [melt] {
    every melts: List<Spot> { (old self).has_unaided(melts) or not @has_unaided(melts) }
  }

// Whether just these melts, and no help, are on the dam or anywhere in its history.
spec fn Play.has_unaided(self, melts: List<Spot>) -> Bool {
  unaided = Position { melts, had_help: false }
  not melts.is_empty() and (@position() == unaided or @earlier.has(unaided) or @later.has(unaided))
}

pub fn Play.new(take chosen: Chosen) -> Play {
  claim identical(result.chosen, chosen) and result.dam.melted.is_empty() and not result.had_help
  claim result.earlier.is_empty() and result.later.is_empty()

  Play { dam: copy chosen.puzzle.dam, chosen, had_help: false }
}

// Whether these melts have been made, up to the first that's refused.
pub spec fn Play.has_resumed(self, melts: [Spot]) -> Bool {
  made = @dam.melted.size
  made <= melts.size
    and @dam.melted == melts[..made]
    and (made == melts.size or not @dam.allows(melts[made]))
}

pub fn Play.resume(
  take chosen: Chosen,
  melts: [Spot],
  had_help: Bool,
  route: Route = Route(),
) -> Play {
  claim identical(result.chosen, chosen) and result.had_help == had_help and result.route == route
  claim result.has_resumed(melts)
  claim if had_help {
    every made: List<Spot> { not result.has_unaided(made) }
  }

  var play = Play { ..Play(chosen), had_help, route }
  for spot in melts {
    play.melt(spot) catch _ { break }
  }

  play
}

pub fn Play.melt(edit self, spot: Spot) fails Refusal {
  claim succeeds == (old @dam).allows(spot)
  claim if fails reason { identical(self, old self) and @dam.refusal(spot) == reason }
  claim if succeeds { @dam.melted == old @dam.melted + [spot] }
  claim @had_help == old @had_help
  claim if succeeds {
    @earlier == old @earlier + [old @position()] and @later.is_empty()
  }

  // The melt that a hint names is allowed, and the rest of its way still leads on.
  claim if (old @route).way_on(old @dam) is some(order) and spot == order[0] {
    succeeds and (@dam.outcome() == :drained or @route.way_on(@dam) == some(order[1..]))
  }

  // These are the only melts that can be new, and have no help.
  claim every melts: List<Spot> {
    if @has_unaided(melts) and not (old self).has_unaided(melts) {
      melts == @dam.melted and not @had_help
    }
  }

  before = @position()
  @dam.melt(spot)
  @earlier.push(before)
  @later.clear()
}

fn Play.position(self) -> Position { Position { melts: copy @dam.melted, had_help: @had_help } }

pub fn Play.can_undo(self) -> Bool { not @earlier.is_empty() }

pub fn Play.can_redo(self) -> Bool { not @later.is_empty() }

// Returns false if there's nothing to undo.
pub fn Play.undo(edit self) -> Bool {
  claim result == not (old @earlier).is_empty()
  claim match (old @earlier).last() {
    some(target) => @dam.melted == target.melts and @had_help == (old @had_help or target.had_help)
    none => identical(self, old self)
  }

  claim if result {
    @earlier == (old @earlier)[..old @earlier.size - 1] and @later == old @later + [old @position()]
  }

  position = @earlier.pop() else return false
  @later.push(@position())
  @return_to(position)
  true
}

// Returns false if there's nothing to redo.
pub fn Play.redo(edit self) -> Bool {
  claim result == not (old @later).is_empty()
  claim match (old @later).last() {
    some(target) => @dam.melted == target.melts and @had_help == (old @had_help or target.had_help)
    none => identical(self, old self)
  }

  claim if result {
    @later == (old @later)[..old @later.size - 1] and @earlier == old @earlier + [old @position()]
  }

  position = @later.pop() else return false
  @earlier.push(@position())
  @return_to(position)
  true
}

fn Play.return_to(edit self, position: Position) {
  @dam = replay(@chosen.puzzle.dam, position.melts) else panic("these melts have been made before")
  if position.had_help { @had_help = true }
}

pub fn Play.can_start_over(self) -> Bool { not @dam.melted.is_empty() or @had_help }

// This is a step that can be undone, if it clears any melts. Returns false if there's nothing to
// clear.
pub fn Play.start_over(edit self) -> ignorable Bool {
  claim @dam.melted.is_empty() and not @had_help
  claim result == (old @had_help or not old @dam.melted.is_empty())
  claim if result { @later.is_empty() } else { identical(self, old self) }
  claim @earlier
    == if old @dam.melted.is_empty() { old @earlier } else { old @earlier + [old @position()] }

  if not @can_start_over() { return false }
  if not @dam.melted.is_empty() { @earlier.push(@position()) }
  @later.clear()
  @dam = copy @chosen.puzzle.dam
  @had_help = false
  true
}

// Undo straight after starting over brings back the game that was cleared, if it had any melts.
pub proof fn undo_takes_back_starting_over(play: Play) {
  require not play.dam.melted.is_empty()
  claim if started_over_and_undone(play) returns back {
    back.dam.melted == play.dam.melted
      and back.had_help == play.had_help
      and back.earlier == play.earlier
      and every spot: Spot { back.dam.grid.at(spot) == play.dam.grid.at(spot) }
  }
}

fn started_over_and_undone(take play: Play) -> Play {
  play.start_over()
  _ = play.undo()
  play
}

// Any answer is help, since hearing that there's no way through rules a melt out.
pub fn Play.hint(edit self) -> Advice {
  claim @had_help and identical(@dam, old @dam)
  claim if result is :follow(order) { @route.way_on(@dam) == some(order) }
  claim if (old @route).way_on(@dam) is some(rest) {
    result is :follow(order) and order.size <= rest.size
  }

  @had_help = true
  advice = advise(@dam, @route)
  if advice is :follow(order) { @route = Route.of(@dam, order) }
  advice
}

// The melt that a hint names is allowed. Either it drains the lake, or the next hint names a melt
// too, with fewer to go. So following the hints wins in no more melts than the first one promised.
pub proof fn hints_lead_on(play: Play) {
  claim if hint_followed(play) returns (:follow(order), after, next) {
    after.melted == play.dam.melted + [order[0]]
      and (after.outcome() == :drained or (next is :follow(rest) and 0 < rest.size < order.size))
  }
}

// A hint, the dam after its melt, and the next hint.
fn hint_followed(take play: Play) -> (Advice, Dam, Advice) {
  first = play.hint()
  if first is :follow(order) {
    play.melt(order[0]) catch _ {}
  }

  next = play.hint()
  (first, play.dam, next)
}

// Starts over, and returns the melts to show.
pub fn Play.reveal_safe_order(edit self) -> List<Spot> {
  claim @had_help and @dam.melted.is_empty() and result == @chosen.puzzle.answer()
  claim @earlier
    == if old @dam.melted.is_empty() { old @earlier } else { old @earlier + [old @position()] }

  @start_over()
  @had_help = true
  @chosen.puzzle.answer()
}
