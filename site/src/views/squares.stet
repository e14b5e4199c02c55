// The invisible buttons over a picture's squares, for the pointer, the keyboard and screen readers.
import ../rules/grid { Spot }

// `content` says what's in the square. Tab stops only at the cursor.
pub view Square(spot: Spot, content: Str, is_cursor: Bool, ...button) {
  <button
    id={square_id(spot)}
    class="plain"
    style.grid-row={spot.row}
    style.grid-column={spot.column + 1}
    aria-label="{content}, row {spot.row}, column {spot.column + 1}"
    tabindex={if is_cursor { 0 } else { -1 }}
    ...
  ></button>
}

pub fn square_id(spot: Spot) -> HtmlName { "square-{spot.row}-{spot.column}" }

// Where this key leads, if it's an arrow.
pub fn arrow_from(from: Spot, event: KeyEvent) -> Spot? {
  if event.alt or event.ctrl or event.meta { return none }
  (rows, columns) = match event.key {
    "ArrowUp" => (-1, 0)
    "ArrowDown" => (1, 0)
    "ArrowLeft" => (0, -1)
    "ArrowRight" => (0, 1)
    else => return none
  }

  Spot { row: from.row + rows, column: from.column + columns }
}
