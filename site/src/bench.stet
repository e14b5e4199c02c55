// The workshop's draft, with its cursor and all that can be undone.
import extra/undo { History }
import ./link { longest_name }
import ./rules/design { Design, Height, Side, Symbol, Width }
import ./rules/grid { Spot }
import ./rules/runs { Direction, step }

pub data Draft { design: Design, name: Text }

// Whether putting `other` in its place would lose anyone's work.
pub fn Draft.is_lost_to(self, other: Draft) -> Bool {
  self != other and @design.rows.any(row => row.bytes.any(symbol => symbol != '.'))
}

pub type Change =
  | write(Symbol)
  | erase
  | width(Width)
  | height(Height)
  | valley(Side)
  | spur(Int)
  | clear
  | name(Text)
  | replace(Draft)

// Undo also brings the cursor back to where the change was made.
data Version { draft: Draft, cursor: Spot }

pub type Bench {
  now: Version,
  pub direction: Direction = :across,
  history: History<Version> = History<Version>.new(max_steps: Size.max_items()),
  // Whether the last step was a change of name. Typing a name is one step, and not one for each
  // key.
  is_naming: Bool = false,
}

const first_square = Spot { row: 1, column: 0 }

pub fn Bench.new(take draft: Draft) -> Bench {
  Bench { now: Version { draft, cursor: first_square } }
}

pub fn Bench.draft(self) -> read Draft { @now.draft }

pub fn Bench.cursor(self) -> Spot { @now.cursor }

// The cursor stops at the edge.
pub fn Bench.move_to(edit self, spot: Spot) {
  design = @now.draft.design
  @now.cursor = Spot {
    row: spot.row.clamp(1, design.height()),
    column: spot.column.clamp(0, design.width() - 1),
  }
}

// This is one step to undo, unless it leaves the draft as it was.
pub fn Bench.make(edit self, change: Change) {
  before = copy @now
  @now.draft.apply(change, before.cursor)
  @move_to(match change {
    :write(_) => step(before.cursor, @direction, 1)
    :erase => step(before.cursor, @direction, -1)
    :clear | :replace(_) => first_square
    else => before.cursor
  })

  if @now.draft == before.draft { return }
  if not (@is_naming and change is :name(_)) { @history.record(before) }
  @is_naming = change is :name(_)
}

fn Draft.apply(edit self, change: Change, cursor: Spot) {
  match change {
    :write(symbol) => @design.put(cursor, symbol)
    :erase => @design.put(cursor, '.')
    :width(width) => @design.resize(width, @design.height())
    :height(height) => @design.resize(@design.width(), height)
    :valley(side) => @design.move_valley(side)
    :spur(column) => @design.move_spur(column)
    :clear => @design.clear()
    :name(name) => @name = name.first_chars(longest_name)
    :replace(draft) => self = draft
  }
}

pub fn Bench.can_undo(self) -> Bool { @history.can_undo() }

pub fn Bench.can_redo(self) -> Bool { @history.can_redo() }

pub fn Bench.undo(edit self) {
  @history.undo(edit @now)
  @is_naming = false
}

pub fn Bench.redo(edit self) {
  @history.redo(edit @now)
  @is_naming = false
}
