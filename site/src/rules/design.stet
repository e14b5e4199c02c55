// The squares, valley and spur of a homemade dam. It may have runs that aren't words, or leak.
import ./grid { Grid, Spot, Tile }
import ./runs { spell }

pub type Width = Int where 4 <= it <= 9
pub type Height = Int where 3 <= it <= 8

// A capital, or a dot for a gap.
pub type Symbol = u8 where it is 'A'..='Z' | '.'

pub table Side | initial: Str {
  left         | "L"
  right        | "R"
}

// The spur's column is counted from 1, as it is in a link and on the page.
pub type Design { pub readonly rows: List<Text>, pub readonly valley: Side, pub readonly spur: Int }
  claim is_well_formed(@rows, @spur)

fn is_well_formed(rows: [Text], spur: Int) -> Bool {
  3 <= rows.size <= 8
    and 4 <= rows[0].size <= 9
    and rows.all(row => row.size == rows[0].size and row.bytes.all(it => it is 'A'..='Z' | '.'))
    and 1 < spur < rows[0].size
}

fn Design.of(take rows: List<Text>, valley: Side, spur: Int) -> Design? {
  claim (result is not none) == is_well_formed(rows, spur)
  claim if result is some(it) { it.rows == rows and it.valley == valley and it.spur == spur }

  if is_well_formed(rows, spur) { Design { rows, valley, spur } } else { none }
}

pub const blank_design = Design { rows: List.filled(5, Text("......")), valley: :left, spur: 3 }

// Returns none if a design can't have just these squares.
pub fn Design.from_grid(grid: Grid) -> Design? {
  claim if result is some(design) { design.grid() == grid }

  [_, .., foot] = grid.rows else return none
  ice = grid.rows[1..grid.height() - 1]
  valley = if foot.first() == :valley { Side.left } else { Side.right }
  design = try Design.of(ice.map(row => spell(row)), valley, 1 + try foot.find(:rock))
  if design.grid() == grid { design } else { none }
}

pub fn Design.width(self) -> Width { Width(@rows[0].size) }

pub fn Design.height(self) -> Height { Height(@rows.size) }

// As in a grid, the lake is row 0 and the first column is 0.
pub fn Design.has(self, spot: Spot) -> Bool {
  1 <= spot.row <= @height() and 0 <= spot.column < @width()
}

// Everything outside the design is a gap.
pub fn Design.at(self, spot: Spot) -> Symbol {
  if @has(spot) { Symbol(@rows[spot.row - 1][spot.column]) } else { '.' }
}

pub fn Design.put(edit self, spot: Spot, symbol: Symbol) {
  require @has(spot)
  claim @width() == old @width() and @height() == old @height()
  claim @valley == old @valley and @spur == old @spur
  claim every other: Spot {
    @at(other) == if other == spot { symbol } else { (old self).at(other) }
  }

  @rows = rows_of(@width(), @height(), other => if other == spot { symbol } else { @at(other) })
}

// Adds gaps or drops squares at the right and the bottom, and pushes the spur along if it has to.
pub fn Design.resize(edit self, width: Width, height: Height) {
  claim @width() == width and @height() == height
  claim @valley == old @valley and @spur == min(old @spur, width - 1)
  claim every spot: Spot {
    if @has(spot) { @at(spot) == (old self).at(spot) }
  }

  @rows = rows_of(width, height, spot => @at(spot))
  @spur = min(@spur, width - 1)
}

pub fn Design.clear(edit self) {
  claim @width() == old @width() and @height() == old @height()
  claim @valley == old @valley and @spur == old @spur
  claim every spot: Spot { @at(spot) == '.' }

  @rows = rows_of(@width(), @height(), _ => '.')
}

fn rows_of(width: Width, height: Height, symbol_at: pure fn(Spot) -> Symbol) -> List<Text> {
  List.filled_by(height, i => {
    List.filled_by(width, column => u8(symbol_at(Spot { row: i + 1, column }))).utf8_lossy()
  })
}

pub fn Design.move_valley(edit self, side: Side) { @valley = side }

// The spur doesn't go to an outer column, or beyond.
pub fn Design.move_spur(edit self, column: Int) {
  if 1 < column < @width() { @spur = column }
}

// The whole dam, as in "own-HEART-.....-PLANT-L3".
pub fn Design.key(self) -> Text { "own-{@rows.join("-")}-{@valley.initial}{@spur}" }

pub fn Design.from_key(key: Str) -> Design? {
  // A dam has only one key, so nothing in a link is ignored or put right.
  claim if result is some(design) { design.key() == key }

  (ice, some(foot)) = (try key.strip_prefix("own-")).cut_last('-') else return none
  valley = if foot.starts_with("L") { Side.left } else { Side.right }
  spur = try (try foot.strip_prefix(valley.initial)).to_int()
  design = try Design.of(ice.split('-').list().map(row => Text(row)), valley, spur)
  if design.key() == key { design } else { none }
}

// A link leads to exactly the dam that was made.
pub proof fn key_leads_back(design: Design) {
  claim Design.from_key(design.key()) == design

  rows_split_again(design.rows)
  spec ice = design.rows.join("-")
  spec foot = "{design.valley.initial}{design.spur}"
  prove design.key().strip_prefix("own-") == some("{ice}-{foot}")
  prove "{ice}-{foot}".cut_last('-').1 == some(foot)
  prove foot.starts_with("L") == (design.valley == :left)
  prove "{design.spur}".to_int() == design.spur
}

proof fn rows_split_again(rows: [Text]) {
  require rows.size > 0 and every row in rows { not row.has('-') }
  claim rows.join("-").parts('-') == rows.map(row => row.bytes)

  if rows.size > 1 { rows_split_again(rows[..rows.size - 1]) }
}

// The squares, with the lake above them and the low ground below.
pub fn Design.grid(self) -> Grid {
  claim result.width == @width() and result.height() == @height() + 2
  claim every spot: Spot {
    if result.has(spot) { result.at(spot) == @tile_at(spot) }
  }

  rows = List.filled_by(@height() + 2, row => {
    List.filled_by(@width(), column => @tile_at(Spot { row, column }))
  })

  Grid.of(rows) else panic("the rows are all one width")
}

fn Design.tile_at(self, spot: Spot) -> Tile {
  if spot.row == 0 { return :lake }
  if @has(spot) {
    return if @at(spot) == '.' { :gap } else { :letter(@at(spot)) }
  }

  column = spot.column + 1
  if column == @spur { return :rock }
  if (column < @spur) == (@valley == :left) { :valley } else { :village }
}
