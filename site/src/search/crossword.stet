// Writes interlocking words into a grid, at random.
import random { Rng }
import ../rules/grid { Grid, Spot }
import ../rules/runs { Direction, Run, all_runs, step }
import ../rules/words { Edition, building_words }

const longest_word = 7

// A word that no single melt can start on would stand forever, so those aren't used.
const words_by_size: List<List<Text>> = List.filled_by(longest_word + 1, size => {
  building_words.filter(word => word.size == size and can_crack(word))
})

const everyday_words: Set<Text> = Set.of(building_words)

fn can_crack(word: Str) -> Bool {
  for i in 0..word.size {
    if may_remain(word[..i]) and may_remain(word[i + 1..]) { return true }
  }

  false
}

fn may_remain(letters: Str) -> Bool { letters.size < 2 or Edition.original.has(letters) }

// What one square asks of a word that's written through it.
type Demand = exactly(u8) | anything | between(before: Text, after: Text)

fn Demand.accepts(self, letter: u8) -> Bool {
  match self {
    :exactly(needed) => letter == needed
    :anything => true
    :between(before, after) => everyday_words.has("{before}{Char(letter)}{after}")
  }
}

// Tries `attempts` places for a word, long ones first. Each word crosses one that's already there.
pub fn fill(edit grid: Grid, edit rng: Rng, attempts: Int) {
  for attempt in 0..attempts {
    shortest = 5 - attempt * 3 / attempts
    size = Size(shortest + rng.below(longest_word - shortest + 1))
    start = Spot { row: rng.below(grid.height()), column: rng.below(grid.width) }
    direction = if rng.chance(0.5) { Direction.across } else { Direction.down }
    demands = demands_of(grid, start, direction, size) else continue
    if not interlocks(grid, demands) { continue }
    word = find_word(demands, edit rng) else continue
    write(edit grid, word, start, direction)
  }
}

// The grid without the words that pass near `center`, or any that only they held in place.
pub fn thaw(grid: Grid, center: Spot) -> Grid {
  var kept = all_runs(grid).filter(run => not run.spots.any(spot => is_near(spot, center)))
  var thawed = copy grid
  for spot in grid.spots() {
    if grid.at(spot).is_letter() { thawed.put(spot, :gap) }
  }

  while kept.find_where(run => can_return(thawed, run)) is some(i) {
    run = kept.remove(i)
    write(edit thawed, run.letters, run.spots[0], run.direction)
  }

  thawed
}

fn is_near(a: Spot, b: Spot) -> Bool { (a.row - b.row).abs() + (a.column - b.column).abs() <= 1 }

fn can_return(grid: Grid, run: Run) -> Bool {
  demands = demands_of(grid, run.spots[0], run.direction, run.letters.size) else return false
  for i, demand in demands {
    if not demand.accepts(run.letters[i]) { return false }
  }

  interlocks(grid, demands)
}

// A word has to add a letter, and to cross another word unless it's the first.
fn interlocks(grid: Grid, demands: [Demand]) -> Bool {
  crossings = demands.count(demand => demand is :exactly(_))
  if crossings > 0 { return crossings < demands.size }
  not grid.rows.any(row => row.any(tile => tile.is_letter()))
}

fn write(edit grid: Grid, word: Str, start: Spot, direction: Direction) {
  for i, letter in word.bytes { grid.put(step(start, direction, i), :letter(letter)) }
}

// Returns none if no word of this size could go here.
fn demands_of(grid: Grid, start: Spot, direction: Direction, size: Size) -> List<Demand>? {
  if [-1, Int(size)].any(i => grid.at(step(start, direction, i)).is_letter()) { return none }
  crosswise = if direction == :across { Direction.down } else { Direction.across }
  var demands = List<Demand>()
  for i in 0..size {
    spot = step(start, direction, i)
    demands.push(match grid.at(spot) {
      :letter(letter) => :exactly(letter)
      :gap => demand_of_gap(grid, spot, crosswise)
      :rock | :lake | :valley | :village => return none
    })
  }

  demands
}

fn demand_of_gap(grid: Grid, spot: Spot, crosswise: Direction) -> Demand {
  before = letters_from(grid, spot, crosswise, -1).reversed().utf8_lossy()
  after = letters_from(grid, spot, crosswise, 1).utf8_lossy()
  if before.is_empty() and after.is_empty() { :anything } else { :between(before, after) }
}

// The letters that follow a spot on one side, nearest first.
fn letters_from(grid: Grid, spot: Spot, direction: Direction, side: Int) -> List<u8> {
  var letters = List<u8>(), next = step(spot, direction, side)
  while grid.at(next) is :letter(letter) {
    letters.push(letter)
    next = step(next, direction, side)
  }

  letters
}

const alphabet = "ABCDEFGHIJKLMNOPQRSTUVWXYZ"

fn find_word(demands: [Demand], edit rng: Rng) -> Text? {
  var choices = List<List<Bool>>()
  for demand in demands {
    accepted = alphabet.bytes.map(letter => demand.accepts(letter))
    if not accepted.has(true) { return none }
    choices.push(accepted)
  }

  words = words_by_size[demands.size]
  first = rng.below(words.size)
  for i in 0..words.size {
    word = words[(first + i) % words.size]
    if fits(word, choices) { return copy word }
  }

  none
}

fn fits(word: Str, choices: [List<Bool>]) -> Bool {
  for i, letter in word.bytes {
    if not choices[i][letter - 'A'] { return false }
  }

  true
}
