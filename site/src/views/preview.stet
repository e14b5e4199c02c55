// Spells out what a melt would leave, before it's made.
import icons { Icon }
import ../game
import ../notice { letter_at }
import ../rules/grid { Spot }
import ../rules/runs { Direction, pieces_left }

pub view Preview() {
  <section class="preview" aria-label="What a melt would leave">
    if game.previewed is some(spot) {
      letter = letter_at(game.dam.grid, spot)
      <h3>
        if game.dam.touches_water(spot) {
          "Melting this {letter} would leave"
        } else {
          "Once wet, this {letter} would leave"
        }
      </h3>
      <Pieces spot={spot} direction={:across} label="Across"/>
      <Pieces spot={spot} direction={:down} label="Down"/>
    } else if game.dam.outcome() == :holding {
      <p class="muted">
        "White letters are touching the water. Point at any letter to see what melting it would leave."
      </p>
    }
  </section>
}

view Pieces(spot: Spot, direction: Direction, label: Str) {
  live pieces = pieces_left(game.dam.grid, spot, direction)

  <p class="pieces">
    <span class="direction">{label}</span>
    for i, piece in @pieces key i {
      <b class={if piece.is_allowed() { "allowed" } else { "broken" }}>
        {piece.letters}
        <Icon name={if piece.is_allowed() { icons.check } else { icons.x }}/>
      </b>
    }
    if @pieces.is_empty() { <span class="muted">"nothing"</span> }
  </p>
}
