// One player's go at one dam. The page keeps a Play, so no handler can break what's claimed here.
import extra/undo
import ./choice { Chosen }
import ./rules/dam { Dam, Refusal }
import ./rules/grid { Spot }
import ./rules/puzzle { replay }
import ./search/advice { Advice, advise }

pub type Play {
  pub readonly chosen: Chosen,
  pub readonly dam: Dam,
  // Whether the player has had a hint or seen the safe order, since last starting over.
  pub readonly had_help: Bool,
  // Each step is a list of melts, so all that comes back from here goes through the rules again.
  history: undo.History<List<Spot>>,
}
  // The dam is its puzzle's dam after the listed melts, each of which the rules allowed.
  claim @dam.follows_from(@chosen.puzzle.dam)
  // So no letter has gone without being counted, and no other square has changed.
  claim every spot: Spot {
    @dam.grid.at(spot)
      == if @dam.melted.has(spot) { :gap } else { @chosen.puzzle.dam.grid.at(spot) }
  }
  claim every method { identical(@chosen, old @chosen) }
  // Help can't be undone.
  claim every method except [start_over] { @had_help or not old @had_help }

pub fn Play.new(take chosen: Chosen) -> Play {
  claim identical(result.chosen, chosen) and result.dam.melted.is_empty() and not result.had_help

  Play { dam: copy chosen.puzzle.dam, chosen, had_help: false, history: undo.History.new() }
}

// Whether these melts have been made, up to the first that's refused.
pub spec fn Play.has_resumed(self, melts: [Spot]) -> Bool {
  made = @dam.melted.size
  made <= melts.size
    and @dam.melted == melts[..made]
    and (made == melts.size or not @dam.allows(melts[made]))
}

pub fn Play.resume(take chosen: Chosen, melts: [Spot], had_help: Bool) -> Play {
  claim identical(result.chosen, chosen) and result.had_help == had_help
  claim result.has_resumed(melts)

  var play = Play { ..Play(chosen), had_help }
  for spot in melts {
    play.melt(spot) catch _ { break }
  }

  play
}

pub fn Play.melt(edit self, spot: Spot) fails Refusal {
  claim succeeds == (old @dam).allows(spot)
  claim if fails reason { identical(self, old self) and @dam.refusal(spot) == reason }
  claim if succeeds { @dam.melted == old @dam.melted + [spot] }
  claim @had_help == old @had_help

  before = copy @dam.melted
  @dam.melt(spot)
  @history.record(before)
}

pub fn Play.can_undo(self) -> Bool { @history.can_undo() }

pub fn Play.can_redo(self) -> Bool { @history.can_redo() }

// Returns false if there's nothing to undo.
pub fn Play.undo(edit self) -> Bool {
  claim @had_help == old @had_help

  var melts = copy @dam.melted
  if not @history.undo(edit melts) { return false }
  @return_to(melts)
  true
}

// Returns false if there's nothing to redo.
pub fn Play.redo(edit self) -> Bool {
  claim @had_help == old @had_help

  var melts = copy @dam.melted
  if not @history.redo(edit melts) { return false }
  @return_to(melts)
  true
}

fn Play.return_to(edit self, melts: [Spot]) {
  @dam = replay(@chosen.puzzle.dam, melts) else panic("these melts have been made before")
}

pub fn Play.start_over(edit self) {
  claim @dam.melted.is_empty() and not @had_help

  self = Play(@chosen)
}

// Any answer is help, since hearing that there's no way through rules a melt out.
pub fn Play.hint(edit self) -> Advice {
  claim @had_help and identical(@dam, old @dam)

  @had_help = true
  advise(@dam)
}

// Starts over, and returns the melts to show.
pub fn Play.reveal_safe_order(edit self) -> List<Spot> {
  claim @had_help and @dam.melted.is_empty() and result == @chosen.puzzle.safe_order

  @start_over()
  @had_help = true
  copy @chosen.puzzle.safe_order
}
