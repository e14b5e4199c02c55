// The game that's being played.
import extra/undo
import ./choice { Chosen, first_dam }
import ./notice { Notice }
import ./progress { Attempt, Stars, stars_for }
import ./rules/dam { Dam }
import ./rules/grid { Spot }
import ./saved
import ./search/advice { advise }
import ./sound

pub var choice = first_dam.choice
pub var puzzle = copy first_dam.puzzle
pub var dam = copy first_dam.puzzle.dam
pub var notice = Notice.nothing

// Whether the player has had a hint or seen the safe order, since last starting over.
pub var had_help = false

// The square under the pointer or the keyboard's cursor.
var pointed: Spot? = none
var history = undo.History<Dam>.new()

pub live stars: Stars = if @dam.outcome() == :drained {
  stars_for(@dam.melted.size, @puzzle.par(), @had_help)
} else {
  0
}

pub live can_undo = @history.can_undo()
pub live can_redo = @history.can_redo()

// The letter whose melt is being previewed. A finger can't point, so a refused letter counts too.
pub live subject = if @dam.outcome() != :holding {
  none
} else if @pointed is some(spot) and @dam.grid.at(spot).is_letter() {
  some(spot)
} else {
  @notice.refused_spot()
}

// If this is the dam that was open last, its melts are made again.
pub fn open(chosen: Chosen) {
  @choice = chosen.choice
  @puzzle = copy chosen.puzzle
  @pointed = none
  refreeze()
  if saved.attempt.dam == @choice.key() {
    @had_help = saved.attempt.had_help
    for (row, column) in saved.attempt.melts {
      melt_and_record(Spot { row, column }) catch _ { break }
    }
  }

  after_move()
}

pub fn point_at(spot: Spot?) { @pointed = spot }

pub fn melt(spot: Spot) {
  melt_and_record(spot) catch reason {
    if reason is :dry | :breaks_a_word { refuse(spot, reason) }
    return
  }

  sound_the_melt()
  after_move()
}

fn sound_the_melt() {
  sound.play(:drip(@dam.melted.size))
  match @dam.outcome() {
    :holding => {}
    :drained => sound.play(:release)
    :flooded => sound.play(:flood)
  }
}

fn melt_and_record(spot: Spot) {
  before = copy @dam
  @dam.melt(spot)
  @history.record(before)
}

// The letter shudders for as long as this runs.
pub action refuse(spot: Spot, reason: dam.Refusal) {
  restart if running

  demonstrate.stop()
  @notice = :refused(spot, reason)
  sound.play(:knock)
  await sleep(300ms)
}

pub fn go_back() {
  if @history.undo(edit @dam) { after_move() }
}

pub fn go_forward() {
  if @history.redo(edit @dam) { after_move() }
}

pub fn start_over() {
  refreeze()
  after_move()
}

// Any answer is help, since hearing that there's no way through rules a melt out.
pub fn ask_for_hint() {
  if @dam.outcome() != :holding { return }
  demonstrate.stop()
  @notice = :advised(advise(@dam))
  @had_help = true
  save()
}

// Plays the verified order from the start. It earns no stars, and any move interrupts it.
pub action demonstrate() {
  restart if running

  refreeze()
  @had_help = true
  @notice = :demonstration
  save()
  for spot in copy @puzzle.safe_order {
    await sleep(1100ms)
    melt_and_record(spot) catch _ { panic("the safe order has been verified") }
    sound_the_melt()
  }
}

fn refreeze() {
  @dam = copy @puzzle.dam
  @had_help = false
  @history.clear()
}

fn after_move() {
  demonstrate.stop()
  @notice = :nothing
  save()
}

fn save() {
  melts = @dam.melted.map(spot => (spot.row, spot.column))
  saved.record(Attempt { dam: @choice.key(), melts, had_help: @had_help }, @stars)
}
