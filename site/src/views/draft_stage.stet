// The draft's picture, with a button over each square, and the keys that write in them.
import widgets/shortcuts { Command }
import ../bench { Change }
import ../paint/marks { Marks }
import ../rules/dam { Dam }
import ../rules/design { Symbol }
import ../rules/grid { Grid, Spot }
import ../undo_keys { undo_keys }
import ../workshop
import ./picture { Picture }
import ./squares { Square, arrow_from, square_id }

type Action = undo | redo

// A letter by itself is for typing.
const commands: List<Command<Action>> = undo_keys(Action.undo, Action.redo)

var listener = shortcuts.Listener()

live grid = workshop.design.grid()
live leaks = leaks_in(@grid)

// The squares of the runs that aren't words.
live marked = match workshop.verdict {
  some(:unready(:not_words(runs))) => runs.flat_map(run => copy run.spots)
  else => List<Spot>()
}

// A draft needn't be a crossword, as a Dam must. With rock for its letters it is one, and has the
// same water.
fn leaks_in(grid: Grid) -> Dam {
  var walls = copy grid
  for spot in grid.spots() {
    if grid.at(spot).is_letter() { walls.put(spot, :rock) }
  }

  Dam.of(walls) else panic("there are no runs without letters")
}

// These keys work wherever the focus is, apart from in a field.
pub fn press(event: KeyEvent) {
  claim never uses Storage.set except [workshop.store_draft]

  if event.in_text_field { return }
  if @listener.press(event, commands) is some(action) {
    if action == :undo { workshop.undo() } else { workshop.redo() }
  } else if arrow_from(workshop.cursor, event) is some(spot) {
    workshop.move_to(spot)
  } else {
    workshop.make(typed_by(event) else return)
  }

  event.prevent_default()
  focus_cursor()
}

fn typed_by(event: KeyEvent) -> Change? {
  if event.alt or event.ctrl or event.meta { return none }
  if event.key == "Backspace" { return :erase }
  if event.key == " " and event.target_is_self { return :write('.') }
  [letter] = event.key.upper_ascii().bytes else return none
  if letter is 'A'..='Z' { :write(Symbol(letter)) } else { none }
}

// On any other button, these two keys press it.
fn press_on_square(event: KeyEvent) {
  match event.key {
    " " => workshop.make(:write('.'))
    "Enter" => workshop.turn(if workshop.direction == :across { :down } else { :across })
    else => return
  }

  event.prevent_default()
  event.stop_propagation()
  focus_cursor()
}

pub fn focus_cursor() { Window.focus(square_id(workshop.cursor)) }

pub view DraftStage() {
  task start_typing {
    await next_draw()
    focus_cursor()
  }

  <Picture
    dam_key="draft"
    whole={@grid}
    dam={@leaks}
    marks={Marks { tints: Map.of(@marked, spot => (spot, false)) }}
    label="The draft"
  >
    for spot in @grid.spots().filter(it => workshop.design.has(it)) key square_id(spot) {
      <Square
        spot={spot}
        content={describe(spot)}
        is_cursor={spot == workshop.cursor}
        class="square {workshop.direction.name}"
        aria-description={if @marked.has(spot) { "Not in the word list" }}
        aria-current={spot == workshop.cursor}
        on.focus={workshop.move_to(spot)}
        on.click={workshop.move_to(spot)}
        on.keydown={press_on_square(event)}
      />
    }
  </Picture>
}

fn describe(spot: Spot) -> Text {
  if @grid.at(spot) is :letter(letter) { return "{Char(letter)}" }
  if @leaks.water.has(spot) { "Water" } else { "Dry gap" }
}
