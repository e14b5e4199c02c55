// The picture, with an invisible button over each square for the pointer, the keyboard and screen
// readers.
import ../game
import ../notice { letter_at }
import ../paint/marks { Marks, verdicts_for }
import ../rules/dam { Dam }
import ../rules/grid { Spot }
import ../rules/water { flood }
import ./picture { Picture }

// The one square that Tab stops at. The arrow keys move it.
var cursor = Spot { row: 1, column: 0 }

live village_side = flood(game.puzzle.dam.grid, :village)
live valley_side = flood(game.puzzle.dam.grid, :valley)

live marks = Marks {
  subject: game.subject,
  verdicts: verdicts_for(game.dam.grid, game.subject),
  hinted: game.notice.hinted_spot(),
  shaking: if game.refuse.running { game.notice.refused_spot() } else { none },
}

fn inside_the_ice(spot: Spot) -> Spot {
  grid = game.puzzle.dam.grid
  Spot { row: spot.row.clamp(1, grid.height() - 2), column: spot.column.clamp(0, grid.width - 1) }
}

pub fn move_by_arrow(event: KeyEvent) {
  @cursor = inside_the_ice(arrow_from(inside_the_ice(@cursor), event) else return)
  event.prevent_default()
  Window.focus(square_id(@cursor))
}

// Where this key leads, if it's an arrow.
pub fn arrow_from(from: Spot, event: KeyEvent) -> Spot? {
  if event.alt or event.ctrl or event.meta { return none }
  (rows, columns) = match event.key {
    "ArrowUp" => (-1, 0)
    "ArrowDown" => (1, 0)
    "ArrowLeft" => (0, -1)
    "ArrowRight" => (0, 1)
    else => return none
  }

  Spot { row: from.row + rows, column: from.column + columns }
}

pub view Stage() {
  live grid = game.dam.grid
  live spots = @grid.spots().filter(spot => 0 < spot.row < @grid.height() - 1)

  <Picture
    subject={game.choice.key()}
    whole={game.puzzle.dam.grid}
    dam={game.dam}
    marks={@marks}
    label="The dam"
  >
    for spot in @spots key square_id(spot) {
      <button
        id="square-{spot.row}-{spot.column}"
        class="plain"
        class.ice={@grid.at(spot).is_letter()}
        style.grid-row={spot.row}
        style.grid-column={spot.column + 1}
        aria-label="{describe(game.dam, spot)}, row {spot.row}, column {spot.column + 1}"
        aria-description={where_it_leads(spot)}
        tabindex={if spot == inside_the_ice(@cursor) { 0 } else { -1 }}
        on.focus={
          @cursor = spot
          game.point_at(spot)
        }
        on.blur={game.point_at(none)}
        on.pointerenter={game.point_at(spot)}
        on.pointerleave={game.point_at(none)}
        on.click={game.melt(spot)}
      ></button>
    }
  </Picture>
}

pub fn square_id(spot: Spot) -> Text { "square-{spot.row}-{spot.column}" }

fn describe(dam: Dam, spot: Spot) -> Text {
  if dam.water.has(spot) { return "Water" }
  if not dam.grid.at(spot).is_letter() { return "Dry gap" }
  "{letter_at(dam.grid, spot)}, {if dam.touches_water(spot) { "wet" } else { "dry" }}"
}

// Says in words what the glow in the gaps and the signs under the dam show.
fn where_it_leads(spot: Spot) -> Text? {
  neighbors = spot.neighbors()
  if neighbors.any(neighbor => @village_side.has(neighbor)) { return "Opens onto the village" }
  if neighbors.any(neighbor => @valley_side.has(neighbor)) { "Opens onto the valley" } else { none }
}
