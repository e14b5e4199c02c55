// The picture, with an invisible button over each square for the pointer, the keyboard and screen
// readers.
import browser
import ../game
import ../notice { letter_at }
import ../paint/brush
import ../paint/frame { Frame, crest }
import ../paint/marks { Marks, verdicts_for }
import ../paint/motion { Motion }
import ../paint/scene
import ../rules/dam { Dam }
import ../rules/grid { Spot }
import ../rules/water { flood }

var width = 0.0
var height = 0.0

// The one square that Tab stops at. The arrow keys move it.
var cursor = Spot { row: 1, column: 0 }

live frame = Frame.fit(game.puzzle.dam.grid, @width, @height)

live village_side = flood(game.puzzle.dam.grid, :village)
live valley_side = flood(game.puzzle.dam.grid, :valley)

live marks = Marks {
  subject: game.subject,
  verdicts: verdicts_for(game.dam.grid, game.subject),
  hinted: game.notice.hinted_spot(),
  shaking: if game.refuse.running { game.notice.refused_spot() } else { none },
}

fn inside_the_ice(spot: Spot) -> Spot {
  grid = game.puzzle.dam.grid
  Spot { row: spot.row.clamp(1, grid.height() - 2), column: spot.column.clamp(0, grid.width - 1) }
}

pub fn move_by_arrow(event: KeyEvent) {
  if event.alt or event.ctrl or event.meta { return }
  (rows, columns) = match event.key {
    "ArrowUp" => (-1, 0)
    "ArrowDown" => (1, 0)
    "ArrowLeft" => (0, -1)
    "ArrowRight" => (0, 1)
    else => return
  }

  event.prevent_default()
  from = inside_the_ice(@cursor)
  @cursor = inside_the_ice(Spot { row: from.row + rows, column: from.column + columns })
  Window.focus(square_id(@cursor))
}

fn follow_size(element: HTMLElement) {
  ResizeObserver(_ => {
    @width = F64(element.client_width)
    @height = F64(element.client_height)
  }).observe(element)
}

fn pen_of(selector: Str) -> brush.Pen? {
  canvas = try document.query_selector(selector)?.as<HTMLCanvasElement>()
  brush.pen_for(canvas, @frame)
}

pub view Stage() {
  task paint_scenery {
    restart on @frame, game.puzzle

    await next_draw()
    grid = copy game.puzzle.dam.grid
    if pen_of("canvas#back") is some(pen) { scene.paint_back(pen, @frame, grid) }
    if pen_of("canvas#front") is some(pen) { scene.paint_front(pen, @frame, grid) }
  }

  task animate {
    restart on game.puzzle

    var motion = Motion(), last_frame = await Window.next_frame()
    loop {
      now = await Window.next_frame()

      // Someone who has asked for less motion sees each change finish at once.
      is_still = Window.matches_media("(prefers-reduced-motion: reduce)")
      motion.advance(game.dam, if is_still { 60.0 } else { (now - last_frame) / 1000.0 })
      last_frame = now
      pen = pen_of("canvas#middle") else continue
      time = if is_still { 0.0 } else { now / 1000.0 }
      scene.paint_middle(pen, @frame, game.puzzle.dam.grid, game.dam, motion, @marks, time)
    }
  }

  <div class="stage" on.mount={follow_size(element)}>
    <canvas id="back" aria-hidden="true"></canvas>
    <canvas id="middle" aria-hidden="true"></canvas>
    <canvas id="front" aria-hidden="true"></canvas>
    <Squares/>
  </div>
}

view Squares() {
  live grid = game.dam.grid
  live spots = @grid.spots().filter(spot => 0 < spot.row < @grid.height() - 1)

  <div
    class="squares"
    role="group"
    aria-label="The dam"
    style.left="{-@frame.left * @frame.scale}px"
    style.top="{(crest - @frame.top) * @frame.scale}px"
    style.width="{@frame.width * @frame.scale}px"
    style.height="{(@frame.foot - crest) * @frame.scale}px"
  >
    for spot in @spots key square_id(spot) {
      <button
        id="square-{spot.row}-{spot.column}"
        class="plain"
        class.ice={@grid.at(spot).is_letter()}
        style.grid-row={spot.row}
        style.grid-column={spot.column + 1}
        aria-label="{describe(game.dam, spot)}, row {spot.row}, column {spot.column + 1}"
        aria-description={where_it_leads(spot)}
        tabindex={if spot == inside_the_ice(@cursor) { 0 } else { -1 }}
        on.focus={
          @cursor = spot
          game.point_at(spot)
        }
        on.blur={game.point_at(none)}
        on.pointerenter={game.point_at(spot)}
        on.pointerleave={game.point_at(none)}
        on.click={game.melt(spot)}
      ></button>
    }
  </div>
}

fn square_id(spot: Spot) -> Text { "square-{spot.row}-{spot.column}" }

fn describe(dam: Dam, spot: Spot) -> Text {
  if dam.water.has(spot) { return "Water" }
  if not dam.grid.at(spot).is_letter() { return "Dry gap" }
  "{letter_at(dam.grid, spot)}, {if dam.touches_water(spot) { "wet" } else { "dry" }}"
}

// Says in words what the glow in the gaps and the signs under the dam show.
fn where_it_leads(spot: Spot) -> Text? {
  neighbors = spot.neighbors()
  if neighbors.any(neighbor => @village_side.has(neighbor)) { return "Opens onto the village" }
  if neighbors.any(neighbor => @valley_side.has(neighbor)) { "Opens onto the valley" } else { none }
}
