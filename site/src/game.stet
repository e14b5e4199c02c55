// The game that's being played.
import ./choice { Chosen, first_dam }
import ./notice { Notice }
import ./play { Play }
import ./rules/dam { Refusal }
import ./rules/grid { Spot }
import ./saved
import ./scoring { stars_of }
import ./sound

var play = Play(first_dam)
pub var notice = Notice.nothing

// The square under the pointer or the keyboard's cursor.
var pointed: Spot? = none

pub live choice = @play.chosen.choice
pub live puzzle = @play.chosen.puzzle
pub live dam = @play.dam
pub live had_help = @play.had_help
pub live stars = stars_of(@play)
pub live can_undo = @play.can_undo()
pub live can_redo = @play.can_redo()
pub live can_start_over = @play.can_start_over()

// Whether the melts on the dam are Watch it's, even after its last one. They aren't saved, and earn
// no stars, until the player takes over by making a move.
pub live is_watching = @notice == :demonstration

// The letter whose melt is being previewed. A finger can't point, so a refused letter counts too.
pub live previewed = if @dam.outcome() != :holding {
  none
} else if @pointed is some(spot) and @dam.grid.at(spot).is_letter() {
  some(spot)
} else {
  @notice.refused_spot()
}

// The dam's saved melts are made again.
pub fn open(chosen: Chosen) {
  take_up(saved.open(chosen))
  saved.record_opening(@play)
}

// Returns to the melts and help that were last saved. If they're these, Undo and Redo are kept.
pub fn catch_up() {
  if @is_watching { put_aside() }
  if saved.in_place_of(@play) is some(play) { take_up(play) }
}

fn take_up(take play: Play) {
  demonstrate.stop()
  @play = play
  @notice = :nothing
  @pointed = none
}

// The game waits while the workshop is open. Any melts that aren't the player's are taken back.
pub fn put_aside() {
  demonstrate.stop()
  while @is_watching and not @dam.melted.is_empty() { _ = @play.undo() }
  @notice = :nothing
  @pointed = none
}

pub fn point_at(spot: Spot?) { @pointed = spot }

pub fn melt(spot: Spot) {
  @play.melt(spot) catch reason {
    if reason is :dry | :breaks_a_word { refuse(spot, reason) }
    return
  }

  sound_the_melt()
  after_move()
}

fn sound_the_melt() {
  sound.play(:drip(@dam.melted.size))
  match @dam.outcome() {
    :holding => {}
    :drained => sound.play(:release)
    :flooded => sound.play(:flood)
  }
}

// The letter shudders for as long as this runs.
pub action refuse(spot: Spot, reason: Refusal) {
  restart if running

  // Even a refused melt takes over, so the melts that have been shown are now the player's.
  if @is_watching { saved.record(@play) }
  demonstrate.stop()
  @notice = :refused(spot, reason)
  sound.play(:knock)
  await sleep(300ms)
}

pub fn undo() {
  if @play.undo() { after_move() }
}

pub fn redo() {
  if @play.redo() { after_move() }
}

pub fn start_over() {
  if @play.start_over() { after_move() }
}

pub fn ask_for_hint() {
  if @dam.outcome() != :holding { return }
  demonstrate.stop()
  @notice = :advised(@play.hint())
  saved.record(@play)
}

// Plays the verified order from the start. It earns no stars, and any move interrupts it.
pub action demonstrate() {
  restart if running

  order = @play.reveal_safe_order()
  @notice = :demonstration
  saved.record(@play)
  for spot in order {
    await sleep(1100ms)
    @play.melt(spot) catch _ { panic("the safe order has been verified") }
    sound_the_melt()
  }
}

fn after_move() {
  demonstrate.stop()
  @notice = :nothing
  saved.record(@play)
}
