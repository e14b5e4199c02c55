import ./dam { Dam }
import ./design { Design }
import ./grid { Grid, Spot }

pub fn grid_of(picture: Str) -> Grid { Grid.read(picture) else panic("not a picture of a grid") }

// A spot as the rules have it, where the lake is row 0 and the first column is 0.
pub fn at(row: Int, column: Int) -> Spot { Spot { row, column } }

pub fn dam_of(picture: Str) -> Dam { Dam.of(grid_of(picture)) else panic("not a crossword") }

pub fn design_of(key: Str) -> Design { Design.from_key(key) else panic("{key} names no dam") }
