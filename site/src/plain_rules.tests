// The rules written again from SPEC.md, on a picture of the dam. The proofs take on trust the
// helpers that read a square, tell its kind and spell a run, and this uses none of them.
import random
import ./campaign { levels }
import ./notice { Notice }
import ./paint/marks { tints_for }
import ./rules/dam { Dam, Outcome, Refusal }
import ./rules/grid { Spot }
import ./rules/words { all_words }

const listed: Set<Text> = Set.of(all_words)

// The rows, each ending in a `#` that stands for the gorge's walls. Water is drawn as `~`.
data Picture { squares: List<u8>, stride: Size, outcome: Outcome = :holding }

fn picture_of(dam: Dam) -> Picture {
  squares = concat([dam.grid.picture().replace("\n", "#"), "#"])
  var picture = Picture { squares, stride: dam.grid.width + 1 }
  picture.soak()
  picture
}

fn Picture.index(self, spot: Spot) -> Int { spot.row * @stride + spot.column }

fn Picture.is_wet(self, index: Int) -> Bool {
  [index - 1, index + 1, index - @stride, index + @stride].any(other => @squares.get(other) == '~')
}

fn Picture.soak(edit self) {
  for i in 0..@squares.size {
    if not "._^".bytes.has(@squares[i]) or not @is_wet(i) { continue }
    if @squares[i] == '^' { @outcome = :flooded }
    if @squares[i] == '_' and @outcome == :holding { @outcome = :drained }
    @squares[i] = '~'
    return @soak()
  }
}

// Every run in the whole picture that isn't a word, once this square has gone. Rows come first.
fn Picture.non_words_without(self, index: Int) -> List<Text> {
  var across = @squares.map(symbol => if symbol is 'A'..='Z' { symbol } else { u8(' ') })
  across[index] = ' '
  var down = List<u8>()
  for column in 0..@stride {
    for i in column..across.size by @stride { down.push(across[i]) }
    down.push(' ')
  }

  var found = List<Text>()
  for run in (across + down).utf8_lossy().words() {
    if run.size >= 2 and not listed.has(run) { found.push(run) }
  }

  found
}

fn Picture.refusal(self, index: Int) -> Refusal? {
  if @outcome != :holding { return :finished }
  if @squares[index] is not 'A'..='Z' { return :not_a_letter }
  if not @is_wet(index) { return :dry }
  if @non_words_without(index).is_empty() { none } else { :breaks_a_word }
}

// The pieces in capitals that a refusal names.
fn named_in(message: Str) -> List<Text> {
  var pieces = List<Text>()
  for word in message.replace(",", "").words() {
    if word.size >= 2 and word.bytes.all(letter => letter is 'A'..='Z') { pieces.push(word) }
  }

  pieces
}

fn expect_same_at(dam: Dam, picture: Picture, spot: Spot) {
  index = picture.index(spot)
  expect dam.water.has(spot) == (picture.squares[index] == '~')
  expect dam.refusal(spot) == picture.refusal(index)
  if picture.squares[index] is not 'A'..='Z' { return }

  // The ice is tinted red on just the letters of the pieces that aren't words.
  broken = picture.non_words_without(index)
  tinted_red = tints_for(dam.grid, spot).filter((_, is_allowed) => not is_allowed).keys()
  expect tinted_red.map(it => picture.squares[picture.index(it)]).utf8_lossy() == broken.join("")
  if dam.refusal(spot) == :breaks_a_word {
    expect named_in(Notice.refused(spot, :breaks_a_word).text(dam) else "") == broken
  }
}

test "the melts, the water, the tints and the refusals agree with the plain rules" (seed: u32) {
  var rng = random.new(seed)
  var dam = copy levels[rng.below(levels.size)].puzzle.dam
  var picture = picture_of(dam)
  loop {
    expect dam.outcome() == picture.outcome
    for spot in dam.grid.spots() { expect_same_at(dam, picture, spot) }
    spot = rng.choice(dam.grid.spots().filter(it => dam.refusal(it) is none)) else return
    dam.melt(spot)
    picture.squares[picture.index(spot)] = '.'
    picture.soak()
  }
}
