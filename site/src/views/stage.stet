// The game's picture, with a button over each square.
import ../game
import ../notice { letter_at }
import ../paint/marks { Marks, tints_for }
import ../rules/dam { Dam }
import ../rules/grid { Spot }
import ../rules/water { flood }
import ./picture { Picture }
import ./squares { Square, arrow_from, square_id }

// The one square that Tab stops at. The arrow keys move it.
var cursor = Spot { row: 1, column: 0 }

live village_side = flood(game.puzzle.dam.grid, :village)
live valley_side = flood(game.puzzle.dam.grid, :valley)

live marks = Marks {
  previewed: game.previewed,
  tints: tints_for(game.dam.grid, game.previewed),
  hinted: game.notice.hinted_spot(),
  shaking: if game.refuse.running { game.notice.refused_spot() } else { none },
}

fn inside_the_ice(spot: Spot) -> Spot {
  grid = game.puzzle.dam.grid
  Spot { row: spot.row.clamp(1, grid.height() - 2), column: spot.column.clamp(0, grid.width - 1) }
}

pub fn move_by_arrow(event: KeyEvent) {
  @cursor = inside_the_ice(arrow_from(inside_the_ice(@cursor), event) else return)
  event.prevent_default()
  Window.focus(square_id(@cursor))
}

pub view Stage() {
  live grid = game.dam.grid
  live spots = @grid.spots().filter(spot => 0 < spot.row < @grid.height() - 1)

  <Picture
    dam_key={game.choice.key()}
    whole={game.puzzle.dam.grid}
    dam={game.dam}
    marks={@marks}
    label="The dam"
  >
    for spot in @spots key square_id(spot) {
      <Square
        spot={spot}
        content={describe(game.dam, spot)}
        is_cursor={spot == inside_the_ice(@cursor)}
        class.ice={@grid.at(spot).is_letter()}
        aria-description={where_it_leads(spot)}
        on.focus={
          @cursor = spot
          game.point_at(spot)
        }
        on.blur={game.point_at(none)}
        on.pointerenter={game.point_at(spot)}
        on.pointerleave={game.point_at(none)}
        on.click={game.melt(spot)}
      />
    }
  </Picture>
}

fn describe(dam: Dam, spot: Spot) -> Text {
  if dam.water.has(spot) { return "Water" }
  if not dam.grid.at(spot).is_letter() { return "Dry gap" }
  "{letter_at(dam.grid, spot)}, {if dam.touches_water(spot) { "wet" } else { "dry" }}"
}

// Says in words what the glow in the gaps and the signs under the dam show.
fn where_it_leads(spot: Spot) -> Text? {
  neighbors = spot.neighbors()
  if neighbors.any(neighbor => @village_side.has(neighbor)) { return "Opens onto the village" }
  if neighbors.any(neighbor => @valley_side.has(neighbor)) { "Opens onto the valley" } else { none }
}
