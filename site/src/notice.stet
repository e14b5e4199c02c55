// What the page says about the latest move, or about a homemade dam.
import ./rules/dam { Dam, Refusal }
import ./rules/grid { Grid, Spot }
import ./search/advice { Advice }
import ./search/verdict { Fault }

pub type Notice = nothing | refused(spot: Spot, reason: Refusal) | advised(Advice) | demonstration

pub fn Notice.text(self, dam: Dam) -> Text? {
  match self {
    :nothing if is_stuck(dam) => "No letter can melt now. Undo, or start over."
    :nothing => none
    :refused(spot, :dry) => "That {letter_at(dam.grid, spot)} isn’t touching the water yet."
    :refused(spot, _) => broken_words_text(dam, spot)
    :advised(:follow(order)) => hint_text(dam.grid, order)
    :advised(:dead_end) => "There’s no safe way through from here. Undo, and ask again."
    :advised(:unsure) => "No way through could be found from here. Undo, and ask again."
    :demonstration => "This is the safe order. Make any move to take over."
  }
}

fn is_stuck(dam: Dam) -> Bool { dam.grid.spots().all(spot => dam.refusal(spot) is not none) }

fn hint_text(grid: Grid, order: [Spot]) -> Text {
  spot = order[0]
  rest = if order.size == 1 { "It’s the last one." } else { "That leaves {order.size - 1} to go." }
  "Melt the {letter_at(grid, spot)} in row {spot.row}, column {spot.column + 1}. {rest}"
}

pub fn Notice.hinted_spot(self) -> Spot? {
  if self is :advised(:follow(order)) { order.first() } else { none }
}

pub fn Notice.refused_spot(self) -> Spot? {
  if self is :refused(spot, _) { spot } else { none }
}

pub fn result_text(melts: Size, par: Size, had_help: Bool) -> Text {
  standing = if melts > par { "{melts - par} over par" } else { "right on par" }
  "{melts.with_noun("melt", "melts")}, {standing}{if had_help { ", with help" } else { "" }}."
}

pub fn letter_at(grid: Grid, spot: Spot) -> Char { Char(grid.at(spot).symbol()) }

fn broken_words_text(dam: Dam, spot: Spot) -> Text {
  pieces = dam.broken_pieces(spot).map(run => copy run.letters)
  verb = if pieces.size == 1 { "isn’t" } else { "aren’t" }
  "Melting that {letter_at(dam.grid, spot)} would leave {in_a_sentence(pieces)}, "
    + "which {verb} in the word list."
}

pub fn fault_text(fault: Fault) -> Text {
  match fault {
    :not_words(runs) => {
      names = Set.of(runs.map(run => copy run.letters)).keys()
      "{in_a_sentence(names)} {if names.size == 1 { "isn’t" } else { "aren’t" }} in the word list."
    }
    :wet_village => "Water already reaches the village."
    :wet_valley => "Water already reaches the valley."
    :no_safe_order => "There’s no safe order."
    :too_tangled => "It’s too tangled to check."
  }
}

fn in_a_sentence(items: [Text]) -> Text {
  if items.size < 2 { return items.join("") }
  "{items[..items.size - 1].join(", ")} and {items[items.size - 1]}"
}

expect in_a_sentence(["SP"]) == "SP"
expect in_a_sentence(["SP", "UT", "OM"]) == "SP, UT and OM"
