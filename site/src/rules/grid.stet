// The squares of a dam, with the lake above them and the low ground below.
import json { Json }

pub type Tile = letter(u8) | gap | rock | lake | valley | village

pub fn Tile.is_letter(self) -> Bool { self is :letter(_) }

// Whether water can stand here.
pub fn Tile.is_open(self) -> Bool { self is :gap | :lake | :valley | :village }

pub data Spot { row: Int, column: Int }
pub Spot is Json

// The four spots that share an edge with this one.
pub fn Spot.neighbors(self) -> [Spot; 4] {
  claim every other: Spot { result.has(other) == share_an_edge(self, other) }

  [
    Spot { row: @row - 1, column: @column },
    Spot { row: @row, column: @column - 1 },
    Spot { row: @row, column: @column + 1 },
    Spot { row: @row + 1, column: @column },
  ]
}

pub spec fn share_an_edge(a: Spot, b: Spot) -> Bool {
  (a.row - b.row).abs() + (a.column - b.column).abs() == 1
}

pub type Grid { pub readonly rows: List<List<Tile>>, pub readonly width: Size }
  claim every row in @rows { row.size == @width }

pub fn Grid.height(self) -> Size { @rows.size }

pub fn Grid.has(self, spot: Spot) -> Bool {
  0 <= spot.row < @rows.size and 0 <= spot.column < @width
}

// Everything outside the grid is the rock of the gorge.
pub fn Grid.at(self, spot: Spot) -> Tile {
  if @has(spot) { @rows[spot.row][spot.column] } else { :rock }
}

pub fn Grid.column(self, column: Size) -> List<Tile> {
  require column < @width
  claim result.size == @rows.size
  claim every row in 0..result.size { result[row] == @at(Spot { row, column }) }

  @rows.map(row => row[column])
}

// Every spot, in reading order.
pub fn Grid.spots(self) -> List<Spot> {
  claim every spot: Spot { result.has(spot) == @has(spot) }

  var spots = List<Spot>()
  for row in 0..@rows.size {
    for column in 0..@width { spots.push(Spot { row, column }) }
  }

  spots
}

pub fn Grid.put(edit self, spot: Spot, tile: Tile) {
  require @has(spot)
  claim @width == old @width and @rows.size == old @rows.size
  claim every other: Spot {
    @at(other) == if other == spot { tile } else { (old self).at(other) }
  }

  @rows[spot.row][spot.column] = tile
}

pub fn Grid.with_gap(self, spot: Spot) -> Grid {
  require @has(spot)
  claim result.width == @width and result.rows.size == @rows.size
  claim every other: Spot {
    result.at(other) == if other == spot { :gap } else { @at(other) }
  }

  claim every row in 0..@rows.size { row == spot.row or result.rows[row] == @rows[row] }
  claim every column in 0..@width {
    column == spot.column or result.column(column) == @column(column)
  }

  var after = copy self
  after.put(spot, :gap)
  after
}

// Returns none unless the rows make a rectangle.
pub fn Grid.of(take rows: List<List<Tile>>) -> Grid? {
  width = (try rows.first()).size
  if rows.any(row => row.size != width) { return none }
  Grid { rows, width }
}

// Reads a picture that has a word for each row. A capital is a letter of ice, `.` a gap, `#` rock,
// `~` the lake, `_` the valley and `^` the village.
pub fn Grid.read(picture: Str) -> Grid? {
  var rows = List<List<Tile>>()
  for symbols in picture.words() {
    var row = List<Tile>()
    for symbol in symbols.bytes { row.push(try tile_for(symbol)) }
    rows.push(row)
  }

  Grid.of(rows)
}

pub fn Grid.picture(self) -> Text {
  @rows.map(row => row.map(tile => tile.symbol()).utf8_lossy()).join("\n")
}

fn tile_for(symbol: u8) -> Tile? {
  match symbol {
    'A'..='Z' => :letter(symbol)
    '.' => :gap
    '#' => :rock
    '~' => :lake
    '_' => :valley
    '^' => :village
    else => none
  }
}

pub fn Tile.symbol(self) -> u8 {
  match self {
    :letter(letter) => letter
    :gap => '.'
    :rock => '#'
    :lake => '~'
    :valley => '_'
    :village => '^'
  }
}
