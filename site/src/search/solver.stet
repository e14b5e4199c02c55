// Finds the shortest safe order of melting, by A*. It isn't proved, so what it finds goes through
// the real rules before anyone relies on it.
import ../rules/dam { Dam }
import ../rules/grid { Spot }
import ../rules/runs { is_loosened_by_added_words }
import ../rules/words { Edition }
import ./model { Model }

pub type Answer = found(List<Spot>) | impossible | gave_up

// Some melts, and a number that the rest can't be fewer than.
data Branch { order: List<Size>, at_least: Int }

// Of two branches that look equally good, the one that's further along goes first.
fn is_more_promising(a: Branch, b: Branch) -> Bool {
  (total_a, total_b) = (a.order.size + a.at_least, b.order.size + b.at_least)
  if total_a == total_b { a.at_least < b.at_least } else { total_a < total_b }
}

// A link has to go on opening, so a dam that the original list solves gets this many times the
// patience.
const extra_patience = 10

// Gives up after looking at `patience` positions, unless only the added words have made that too
// few. Then it always finds an order, though the original list's may have to do in place of the
// shortest.
pub fn solve(dam: Dam, patience: Int, edition: Edition = :current) -> Answer {
  answer = search(dam, patience, edition)
  if answer != :gave_up or edition == :original or not is_loosened_by_added_words(dam.grid) {
    return answer
  }

  :found(original) = search(dam, patience, :original) else return :gave_up
  shortest = search(dam, patience * extra_patience, :current)
  if shortest is :found(_) { shortest } else { :found(original) }
}

fn search(dam: Dam, patience: Int, edition: Edition) -> Answer {
  match dam.outcome() {
    :drained => return :found([])
    :flooded => return :impossible
    :holding => {}
  }

  model = Model(dam, edition)
  var branches = Heap<Branch>(), seen = Set<Text>()
  branches.push(Branch { order: [], at_least: model.fewest_to_cross() }, is_more_promising)
  for _ in 0..patience {
    branch = branches.pop(is_more_promising) else return :impossible
    if branch.at_least > model.blocks.size { return :impossible }
    if branch.at_least == 0 { return :found(branch.order.map(i => model.blocks[i].spot)) }
    for (block, letters_beyond) in safe_melts(model, branch.order) {
      order = branch.order + [block]
      if not seen.add(position_key(order)) { continue }
      at_least = min(branch.at_least, letters_beyond)
      branches.push(Branch { order, at_least }, is_more_promising)
    }
  }

  :gave_up
}

// The blocks that could melt next without flooding the village, each with its `letters_beyond`.
fn safe_melts(model: Model, order: [Size]) -> List<(Size, Int)> {
  var is_melted = List.filled(model.blocks.size, false)
  var is_wet = model.blocks.map(block => block.starts_wet)
  for melted in order {
    is_melted[melted] = true
    for other in model.blocks[melted].exposes { is_wet[other] = true }
  }

  var melts = List<(Size, Int)>()
  for i, block in model.blocks {
    if is_melted[i] or not is_wet[i] { continue }
    letters_beyond = block.letters_beyond else continue
    if model.can_spare(i, is_melted) { melts.push((i, letters_beyond)) }
  }

  melts
}

// The same letters melted in any order leave the same dam.
fn position_key(order: [Size]) -> Text {
  var key = ""
  for block in order.sorted() { key.add("{block},") }
  key
}
