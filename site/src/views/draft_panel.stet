// The workshop's verdict and controls.
import browser
import icons { Icon }
import widgets/toasts
import ../bench { Change }
import ../choice { unnamed }
import ../notice { fault_text }
import ../rules/design { Height, Width }
import ../travel
import ../workshop
import ./keypad { Keypad }

pub view DraftPanel(on.look_up) {
  <div class="title">
    <h2>"The workshop"</h2>
    <button class="link" on.click={travel.leave_workshop()}>"Back to the game"</button>
  </div>
  <Verdict/>
  <Tools on.look_up={on.look_up()}/>
  <Shape/>
  <Keypad/>
  <p class="muted keys">
    "Pick a square and type. Space leaves a gap, the arrow keys move, and Enter switches between across and down."
  </p>
}

view Verdict() {
  <div
    class="verdict"
    class.unready={workshop.verdict is some(:unready(_))}
    class.ready={workshop.link is not none}
  >
    <p role="status">
      match workshop.verdict {
        none => "Checking…"
        some(:unready(fault)) => "{fault_text(fault)}"
        some(:ready(puzzle)) => "It’s ready, with par {puzzle.par()}."
      }
    </p>
    <div class="onward">
      <button
        class="primary"
        disabled={workshop.link is none}
        on.click={travel.go_to(workshop.link else return)}
      >
        <Icon name={icons.play}/>"Play"
      </button>
      <button disabled={workshop.link is none} on.click={await copy_link()}>
        <Icon name={icons.link}/>"Copy link"
      </button>
    </div>
  </div>
}

fn copy_link() {
  address = (workshop.link else return).address()
  if await Clipboard.write("{window.location.origin}{window.location.pathname}{address}") {
    toasts.show("A link to this dam is ready to paste.", kind: :success)
  } else {
    toasts.show(
      "This browser wouldn’t copy it. Play the dam, and the page’s address will lead to it.",
      kind: :error,
    )
  }
}

view Tools(on.look_up) {
  <div class="tools">
    <button disabled={not workshop.can_undo} on.click={workshop.undo()}>
      <Icon name={icons.undo_2}/>"Undo"
    </button>
    <button disabled={not workshop.can_redo} on.click={workshop.redo()}>
      <Icon name={icons.redo_2}/>"Redo"
    </button>
    <button on.click={workshop.make(:clear)}><Icon name={icons.eraser}/>"Clear"</button>
    <button on.click={on.look_up()}><Icon name={icons.search}/>"Look up a word"</button>
  </div>
}

// Each size has a button, so that any change of size is one step, and drops no more than it must.
view Shape() {
  live design = workshop.design

  <div class="shape">
    <Options label="Columns">
      for width in 4..=9 {
        <Option
          change={:width(Width(width))}
          is_set={width == @design.width()}
          aria-label="{width} columns"
        >
          {width}
        </Option>
      }
    </Options>
    <Options label="Rows">
      for height in 3..=8 {
        <Option
          change={:height(Height(height))}
          is_set={height == @design.height()}
          aria-label="{height} rows"
        >
          {height}
        </Option>
      }
    </Options>
    <Options label="Valley">
      <Option change={:valley(:left)} is_set={@design.valley == :left}>"Left"</Option>
      <Option change={:valley(:right)} is_set={@design.valley == :right}>"Right"</Option>
    </Options>
    <Options label="Spur">
      for column in 2..@design.width() {
        <Option
          change={:spur(column)}
          is_set={column == @design.spur}
          aria-label="Spur in column {column}"
        >
          {column}
        </Option>
      }
    </Options>
    <label for="dam-name">"Name"</label>
    <input
      id="dam-name"
      autocomplete="off"
      placeholder={unnamed}
      value={workshop.name}
      on.input={workshop.make(:name(value))}
    />
  </div>
}

view Options(label: Str, children: view()) {
  <span aria-hidden="true">{label}</span>
  <div class="segmented" role="group" aria-label={label}>children()</div>
}

// Any of these can be undone, so a quick second press counts even if the page has scrolled.
view Option(change: Change, is_set: Bool, children: view(), ...button) {
  <button aria-pressed={is_set} data-allow-double-press="" on.click={workshop.make(change)} ...>
    children()
  </button>
}
