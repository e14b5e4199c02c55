// The game that's being played.
import extra/undo
import ./campaign
import ./choice { Choice }
import ./notice { Notice }
import ./rules/dam { Dam }
import ./rules/grid { Spot }
import ./rules/puzzle { Puzzle }

pub var choice = Choice.level(0)
pub var puzzle = copy campaign.levels[0].puzzle
pub var dam = copy campaign.levels[0].puzzle.dam
pub var notice = Notice.nothing

// The square under the pointer or the keyboard's cursor.
var pointed: Spot? = none
var history = undo.History<Dam>.new()

pub live can_undo = @history.can_undo()
pub live can_redo = @history.can_redo()

// The letter whose melt is being previewed. A finger can't point, so a refused letter counts too.
pub live subject = if @dam.outcome() != :holding {
  none
} else if @pointed is some(spot) and @dam.grid.at(spot).is_letter() {
  some(spot)
} else {
  @notice.refused_spot()
}

pub fn open(choice: Choice, puzzle: Puzzle) {
  @choice = choice
  @puzzle = copy puzzle
  @pointed = none
  start_over()
}

pub fn point_at(spot: Spot?) { @pointed = spot }

pub fn melt(spot: Spot) {
  before = copy @dam
  @dam.melt(spot) catch reason {
    if reason is :dry | :breaks_a_word { refuse(spot, reason) }
    return
  }

  @history.record(before)
  after_move()
}

// The letter shudders for as long as this runs.
pub action refuse(spot: Spot, reason: dam.Refusal) {
  restart if running

  @notice = :refused(spot, reason)
  await sleep(300ms)
}

pub fn go_back() {
  if @history.undo(edit @dam) { after_move() }
}

pub fn go_forward() {
  if @history.redo(edit @dam) { after_move() }
}

pub fn start_over() {
  @dam = copy @puzzle.dam
  @history.clear()
  after_move()
}

fn after_move() { @notice = :nothing }
