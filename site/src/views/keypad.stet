// Keys for a finger. A phone's own keyboard would cover the dam, and correct its spelling.
import icons { Icon }
import ../bench { Change }
import ../rules/design { Symbol }
import ../rules/runs { Direction }
import ../workshop
import ./draft_stage { focus_cursor }

pub view Keypad() {
  fn turn(direction: Direction) {
    workshop.turn(direction)
    focus_cursor()
  }

  <div class="keypad" role="group" aria-label="Letters">
    <div><Letters letters="QWERTYUIOP"/></div>
    <div><Letters letters="ASDFGHJKL"/></div>
    <div>
      <Letters letters="ZXCVBNM"/>
      <Key change={:erase} class="erase" aria-label="Backspace"><Icon name={icons.delete}/></Key>
    </div>
    <div>
      <div class="segmented" role="group" aria-label="Direction">
        for direction in Direction.all {
          <button aria-pressed={direction == workshop.direction} on.click={turn(direction)}>
            if direction == :across { "Across" } else { "Down" }
          </button>
        }
      </div>
      <Key change={:write('.')} class="gap">"Gap"</Key>
    </div>
  </div>
}

view Letters(letters: Str) {
  for letter in letters.bytes {
    <Key change={:write(Symbol(letter))} class="letter">"{Char(letter)}"</Key>
  }
}

// Tab passes these by, since a keyboard has them all.
view Key(change: Change, children: view(), ...button) {
  fn press() {
    workshop.make(change)
    focus_cursor()
  }

  <button tabindex="-1" data-allow-double-press="" on.click={press()} ...>children()</button>
}
