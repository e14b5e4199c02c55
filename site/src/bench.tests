import ./rules/design { blank_design }
import ./rules/helpers { at, design_of }

fn blank_bench() -> Bench { Bench(Draft { design: blank_design, name: "" }) }

fn Bench.key(self) -> Text { @draft().design.key() }

fn Bench.type_in(edit self, symbols: Str) {
  for symbol in symbols.bytes { @make(:write(Symbol(symbol))) }
}

expect blank_bench().key() == "own-......-......-......-......-......-L3"

test "typing moves on and stops at the edge, and erasing empties the square and moves back" {
  var bench = blank_bench()
  bench.make(:height(3))
  bench.type_in("AT.ONCE")
  expect bench.key() == "own-AT.ONE-......-......-L3" and bench.cursor() == at(1, 5)
  bench.direction = :down
  bench.type_in("EGGS")
  bench.make(:erase)
  expect bench.key() == "own-AT.ONE-.....G-......-L3" and bench.cursor() == at(2, 5)
  bench.undo()
  expect bench.key() == "own-AT.ONE-.....G-.....S-L3" and bench.cursor() == at(3, 5)
}

test "a name is cut to 30 characters, and typing it is one step" {
  var bench = blank_bench()
  bench.type_in("A")
  for size in 1..=40 { bench.make(:name("é".repeat(size))) }
  expect bench.draft().name == "é".repeat(30)
  bench.undo()
  expect bench.draft().name == "" and bench.key().starts_with("own-A")
}

test "Undo goes all the way back, however many changes there have been" {
  var bench = blank_bench()
  for i in 0..3000 { bench.type_in(["A", "B"][i % 2]) }
  while bench.can_undo() { bench.undo() }
  expect bench.draft().design == blank_design
}

// The workshop's rules a second time, with a Map of letters and a list of every version.
data PlainDraft {
  letters: Map<Spot, u8> = Map(),
  columns: Int = 6,
  rows: Int = 5,
  side: Side = :left,
  spur: Int = 3,
}

fn PlainDraft.key(self) -> Text {
  var key = "own-"
  for row in 1..=@rows {
    for column in 0..@columns { key.push_char(Char(@letters.get(at(row, column)) else '.')) }
    key.add("-")
  }

  "{key}{if @side == :left { "L" } else { "R" }}{@spur}"
}

type Move =
  | letter(row: u8, column: u8, letter: u8)
  | erase(row: u8, column: u8)
  | columns(Width)
  | rows(Height)
  | side(Side)
  | spur(u8)
  | clear
  | undo
  | redo

test "editing, undoing and redoing agree with a plain model" (moves: List<Move>) {
  var bench = blank_bench(), versions: List<PlainDraft> = [PlainDraft {}], current = 0
  for move in moves {
    var plain = copy versions[current]
    match move {
      :letter(row, column, number) => {
        spot = at(1 + Int(row) % plain.rows, Int(column) % plain.columns)
        plain.letters[spot] = 'A' + number % 26
        bench.move_to(spot)
        bench.make(:write(Symbol('A' + number % 26)))
      }
      :erase(row, column) => {
        spot = at(1 + Int(row) % plain.rows, Int(column) % plain.columns)
        _ = plain.letters.swap_remove(spot)
        bench.move_to(spot)
        bench.make(:erase)
      }
      :columns(columns) => {
        plain.columns = columns
        plain.letters.retain((spot, _) => spot.column < columns)
        while plain.spur >= columns { plain.spur -= 1 }
        bench.make(:width(columns))
      }
      :rows(rows) => {
        plain.rows = rows
        plain.letters.retain((spot, _) => spot.row <= rows)
        bench.make(:height(rows))
      }
      :side(side) => {
        plain.side = side
        bench.make(:valley(side))
      }
      :spur(number) => {
        column = Int(number % 10)
        if column >= 2 and column <= plain.columns - 1 { plain.spur = column }
        bench.make(:spur(column))
      }
      :clear => {
        plain.letters = Map()
        bench.make(:clear)
      }
      :undo => bench.undo()
      :redo => bench.redo()
    }

    if plain != versions[current] {
      versions = versions[..current + 1] + [plain]
      current += 1
    }

    if move == :undo and current > 0 { current -= 1 }
    if move == :redo and current + 1 < versions.size { current += 1 }
    expect bench.draft().design == design_of(versions[current].key())
    expect bench.draft().design.has(bench.cursor())
    expect bench.can_undo() == (current > 0) and bench.can_redo() == (current + 1 < versions.size)
  }
}
