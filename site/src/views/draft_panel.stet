// The workshop's verdict and controls.
import browser
import icons { Icon }
import widgets/toasts
import ../choice { unnamed }
import ../notice { fault_text }
import ../rules/design { Height, Side, Width }
import ../rules/runs { Direction }
import ../travel
import ../workshop

pub view DraftPanel(on.look_up) {
  <div class="title">
    <h2>"The workshop"</h2>
    <button class="link" on.click={travel.leave_workshop()}>"Back to the game"</button>
  </div>
  <Verdict/>
  <Tools on.look_up={on.look_up()}/>
  <Shape/>
  <p class="muted keys">
    "Pick a square and type. Space leaves a gap, the arrow keys move, and Enter turns the corner."
  </p>
}

view Verdict() {
  <div
    class="verdict"
    class.unready={workshop.verdict is some(:unready(_))}
    class.ready={workshop.link is not none}
  >
    <p role="status">
      match workshop.verdict {
        none => "Checking…"
        some(:unready(fault)) => "{fault_text(fault)}"
        some(:ready(puzzle)) => "It’s ready, with par {puzzle.par()}."
      }
    </p>
    <div class="onward">
      <button
        class="primary"
        disabled={workshop.link is none}
        on.click={travel.go_to(workshop.link else return)}
      >
        <Icon name={icons.play}/>"Play"
      </button>
      <button disabled={workshop.link is none} on.click={await copy_link()}>
        <Icon name={icons.link}/>"Copy link"
      </button>
    </div>
  </div>
}

fn copy_link() {
  address = (workshop.link else return).address()
  if await Clipboard.write("{window.location.origin}{window.location.pathname}{address}") {
    toasts.show("A link to this dam is ready to paste.", kind: :success)
  } else {
    toasts.show(
      "This browser wouldn’t copy it. Play the dam, and the page’s address will lead to it.",
      kind: :error,
    )
  }
}

view Tools(on.look_up) {
  <div class="tools">
    <button disabled={not workshop.can_undo} on.click={workshop.undo()}>
      <Icon name={icons.undo_2}/>"Undo"
    </button>
    <button disabled={not workshop.can_redo} on.click={workshop.redo()}>
      <Icon name={icons.redo_2}/>"Redo"
    </button>
    <button on.click={workshop.make(:clear)}><Icon name={icons.eraser}/>"Clear"</button>
    <button on.click={on.look_up()}><Icon name={icons.search}/>"Look up a word"</button>
  </div>
}

// Each size has a button, so that any change of size is one step, and drops no more than it must.
view Shape() {
  live design = workshop.design

  <div class="shape">
    <Choices label="Typing">
      for direction in Direction.all {
        <button aria-pressed={direction == workshop.direction} on.click={workshop.turn(direction)}>
          if direction == :across { "Across" } else { "Down" }
        </button>
      }
    </Choices>
    <Choices label="Columns">
      for width in 4..=9 {
        <button
          aria-label="{width} columns"
          aria-pressed={width == @design.width()}
          on.click={workshop.make(:width(Width(width)))}
        >
          {width}
        </button>
      }
    </Choices>
    <Choices label="Rows">
      for height in 3..=8 {
        <button
          aria-label="{height} rows"
          aria-pressed={height == @design.height()}
          on.click={workshop.make(:height(Height(height)))}
        >
          {height}
        </button>
      }
    </Choices>
    <Choices label="Valley">
      for side in Side.all {
        <button aria-pressed={side == @design.valley} on.click={workshop.make(:valley(side))}>
          if side == :left { "Left" } else { "Right" }
        </button>
      }
    </Choices>
    <Choices label="Spur">
      for column in 2..@design.width() {
        <button
          aria-label="Spur in column {column}"
          aria-pressed={column == @design.spur}
          on.click={workshop.make(:spur(column))}
        >
          {column}
        </button>
      }
    </Choices>
    <label for="dam-name">"Name"</label>
    <input
      id="dam-name"
      autocomplete="off"
      placeholder={unnamed}
      value={workshop.name}
      on.input={workshop.make(:name(value))}
    />
  </div>
}

view Choices(label: Str, children: view()) {
  <span aria-hidden="true">{label}</span>
  <div class="segmented" role="group" aria-label={label}>children()</div>
}
