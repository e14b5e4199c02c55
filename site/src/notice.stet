// What the page says about the latest move.
import ./rules/dam { Dam, Refusal }
import ./rules/grid { Grid, Spot }
import ./rules/runs { Direction, Run, pieces_left }

pub type Notice = nothing | refused(spot: Spot, reason: Refusal)

pub fn Notice.text(self, dam: Dam) -> Text? {
  match self {
    :nothing => none
    :refused(spot, :dry) => "That {letter_at(dam.grid, spot)} isn’t touching the water yet."
    :refused(spot, _) => broken_words_text(dam.grid, spot)
  }
}

pub fn Notice.refused_spot(self) -> Spot? {
  if self is :refused(spot, _) { spot } else { none }
}

pub fn result_text(melts: Size, par: Size) -> Text {
  standing = if melts > par { "{melts - par} over par" } else { "right on par" }
  "{melts.with_noun("melt", "melts")}, {standing}."
}

pub fn letter_at(grid: Grid, spot: Spot) -> Char { Char(grid.at(spot).symbol()) }

// The pieces that would be left by melting this letter, and aren't words.
fn broken_pieces(grid: Grid, spot: Spot) -> List<Run> {
  Direction.all.flat_map(way => pieces_left(grid, spot, way)).filter(run => not run.is_allowed())
}

fn broken_words_text(grid: Grid, spot: Spot) -> Text {
  pieces = broken_pieces(grid, spot).map(run => copy run.letters)
  verb = if pieces.size == 1 { "isn’t" } else { "aren’t" }
  "Melting that {letter_at(grid, spot)} would leave {in_a_sentence(pieces)}, "
    + "which {verb} in the word list."
}

fn in_a_sentence(items: [Text]) -> Text {
  if items.size < 2 { return items.join("") }
  "{items[..items.size - 1].join(", ")} and {items[items.size - 1]}"
}

expect in_a_sentence(["SP"]) == "SP"
expect in_a_sentence(["SP", "UT", "OM"]) == "SP, UT and OM"
