import ./grid { Grid, Spot }

pub fn grid_of(picture: Str) -> Grid { Grid.read(picture) else panic("not a picture of a grid") }

pub fn at(row: Int, column: Int) -> Spot { Spot { row, column } }
