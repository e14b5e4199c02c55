// The dam that's being made, and the verdict on it.
import json { Json }
import storage
import widgets/dialog
import ./bench { Bench, Change, Draft }
import ./checking { check_aside }
import ./game
import ./link { Link }
import ./rules/design { Design, blank_design }
import ./rules/grid { Spot }
import ./rules/runs { Direction }
import ./search/verdict { Checked, verdict_so_far }
import ./store
import ./travel

// The draft is stored apart from the player's progress. `dam` is its design's key.
data StoredDraft { dam: Text, name: Text }
StoredDraft is Json

// What another tab has done becomes a step here, so that Undo can't lose either tab's work.
live slot = storage.slot(
  "crossword-dam-draft",
  StoredDraft { dam: blank_design.key(), name: "" },
  on.outside_change: @bench.make(:replace(stored_draft())),
)

var bench = Bench(stored_draft())

// The last design that was searched. It may no longer be the draft's.
var searched: Checked? = none

pub live design = @bench.draft().design
pub live name = @bench.draft().name
pub live cursor = @bench.cursor()
pub live direction = @bench.direction
pub live can_undo = @bench.can_undo()
pub live can_redo = @bench.can_redo()

// It's none while the search is going on.
pub live verdict = verdict_so_far(@design, @searched)

// It's none unless the draft as it now stands is ready.
pub live link = if @verdict is some(:ready(_)) { some(Link(:own(@design), @name)) } else { none }

task search {
  run while travel.is_in_workshop and @verdict is none
  restart on @design

  @searched = await check_aside(@design)
}

fn stored_draft() -> Draft {
  Draft { design: Design.from_key(@slot.value.dam) else blank_design, name: @slot.value.name }
}

pub fn move_to(spot: Spot) { @bench.move_to(spot) }

pub fn turn(direction: Direction) { @bench.direction = direction }

// The draft is all that any change to it saves, so no dam's stars or saved game can change.
pub fn make(change: Change) {
  claim never uses Storage.set except [store_draft]

  @bench.make(change)
  store_draft()
}

// Only a homemade dam's name goes with it, so that a copy doesn't pass for one of ours.
pub fn edit_a_copy() {
  claim never uses Storage.set except [store_draft]

  copied = Design.from_grid(game.puzzle.dam.grid) else panic("every dam fits the workshop")
  draft = Draft { design: copied, name: travel.game_link.name }
  if @bench.draft().is_lost_to(draft) and not await ask_to_replace() { return }
  make(:replace(draft))
  travel.go_to_workshop()
}

fn ask_to_replace() -> Bool {
  await dialog.confirm(
    "Replace your draft?",
    detail: "The copy takes its place in the workshop. Undo brings it back, until you reload.",
    accept: "Replace",
    is_destructive: true,
  )
}

pub fn undo() {
  claim never uses Storage.set except [store_draft]

  @bench.undo()
  store_draft()
}

pub fn redo() {
  claim never uses Storage.set except [store_draft]

  @bench.redo()
  store_draft()
}

fn store_draft() {
  claim never uses store.save

  @slot.set(StoredDraft { dam: @design.key(), name: @name })
}
