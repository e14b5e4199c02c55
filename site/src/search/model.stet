// A dam boiled down for searching. A search tries thousands of melts, so all that doesn't depend on
// their order is worked out here, once.
import ../rules/dam { Dam }
import ../rules/grid { Grid, Spot }
import ../rules/runs { all_runs }
import ../rules/water { flood }
import ../rules/words { Edition }

// One letter of ice. Blocks refer to each other by their positions in the model.
pub data Block {
  spot: Spot,
  starts_wet: Bool,
  // The blocks that touch water once this one has melted.
  exposes: List<Size>,
  // The fewest further letters between here and the valley, whatever the words allow. It's none if
  // melting this one would flood the village.
  letters_beyond: Int?,
  places: List<Place>,
}

// Where a block stands in one of its words.
pub data Place { word: Size, offset: Size }

// `may_remain[from][to]` says whether that part of the word can be left standing.
pub data Word { blocks: List<Size>, may_remain: List<List<Bool>> }

pub type Model { pub readonly blocks: List<Block>, words: List<Word> }

const out_of_reach = 1000

pub fn Model.new(dam: Dam, edition: Edition) -> Model {
  spots = dam.grid.spots().filter(spot => dam.grid.at(spot).is_letter())
  var numbers = Map<Spot, Size>()
  for i, spot in spots { numbers[spot] = i }
  to_village = flood(dam.grid, :village)
  to_valley = flood(dam.grid, :valley)

  var model = Model { blocks: [], words: [] }
  for spot in spots {
    neighbors = spot.neighbors()
    model.blocks.push(Block {
      spot,
      starts_wet: dam.touches_water(spot),
      exposes: shore_of(dam.grid, spot).filter_map(other => numbers.get(other)),
      letters_beyond: if neighbors.any(it => to_village.has(it)) {
        none
      } else if neighbors.any(it => to_valley.has(it)) {
        0
      } else {
        out_of_reach
      },
      places: [],
    })
  }

  model.add_words(dam.grid, numbers, edition)
  model.measure_distances()
  model
}

// The letters beside this spot, and those round the gaps that it opens into.
fn shore_of(grid: Grid, start: Spot) -> List<Spot> {
  var seen: List<Spot> = [start], pending: List<Spot> = [start], shore = List<Spot>()
  while pending.pop() is some(spot) {
    for neighbor in spot.neighbors() {
      if seen.has(neighbor) { continue }
      seen.push(neighbor)
      match grid.at(neighbor) {
        :letter(_) => shore.push(neighbor)
        :gap => pending.push(neighbor)
        :rock | :lake | :valley | :village => {}
      }
    }
  }

  shore
}

fn Model.add_words(edit self, grid: Grid, numbers: Map<Spot, Size>, edition: Edition) {
  for run in all_runs(grid) {
    blocks = run.spots.filter_map(spot => numbers.get(spot))
    for offset, block in blocks {
      @blocks[block].places.push(Place { word: @words.size, offset })
    }

    @words.push(Word { blocks, may_remain: parts_that_may_remain(run.letters, edition) })
  }
}

fn parts_that_may_remain(word: Str, edition: Edition) -> List<List<Bool>> {
  List.filled_by(word.size + 1, from => {
    List.filled_by(word.size + 1, to => to < from + 2 or edition.has(word[from..to]))
  })
}

fn Model.measure_distances(edit self) {
  var is_settled = false
  while not is_settled {
    is_settled = true
    for i in reverse 0..@blocks.size {
      known = @blocks[i].letters_beyond else continue
      nearest = @blocks[i].exposes.filter_map(other => @blocks[other].letters_beyond).min()
      if nearest is some(distance) and distance + 1 < known {
        @blocks[i].letters_beyond = distance + 1
        is_settled = false
      }
    }
  }
}

// Whether both of a block's words could do without it, now that these others have gone.
pub fn Model.can_spare(self, block: Size, is_melted: [Bool]) -> Bool {
  @blocks[block].places.all(place => {
    word = @words[place.word]
    var from = place.offset, to = place.offset + 1
    while from > 0 and not is_melted[word.blocks[from - 1]] { from -= 1 }
    while to < word.blocks.size and not is_melted[word.blocks[to]] { to += 1 }
    word.may_remain[from][place.offset] and word.may_remain[place.offset + 1][to]
  })
}

// The fewest letters between the water and the valley, whatever the words allow. It's more than
// there are blocks if every way would flood the village.
pub fn Model.fewest_to_cross(self) -> Int {
  distances = @blocks.filter(block => block.starts_wet).filter_map(block => block.letters_beyond)
  (distances.min() else out_of_reach) + 1
}
