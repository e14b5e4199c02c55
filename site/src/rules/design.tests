import ./helpers { design_of, grid_of }

fn picture_of(key: Str) -> Text { design_of(key).grid().picture().replace("\n", " ") }

test picture_of {
  "own-HORNET-O..E.H-R..A.E-NEARLY-L3" => "~~~~~~ HORNET O..E.H R..A.E NEARLY __#^^^"
  "own-HEART-.....-PLANT-L2"           => "~~~~~ HEART ..... PLANT _#^^^"
  "own-HEART-.....-PLANT-R2"           => "~~~~~ HEART ..... PLANT ^#___"
  "own-QQQQ-....-L..R-R3"              => "~~~~ QQQQ .... L..R ^^#_"
}

test "a key that's malformed in any way names no dam" {
  key = each(
    "own-",
    "own-L3",
    "own-HEART-.....-PLANT",
    "own-HEART-.....-PLANT-L",
    "own-HEART-.....-PLANT-3",
    "own-HEART-.....-PLANT-X3",
    "own-HEART-.....-PLANT-L1",
    "own-HEART-.....-PLANT-L5",
    "own-HEART-.....-PLANT-L03",
    "own-HEART-.....-PLANT-L+3",
    "own-HEART-.....-PLANT-L3-",
    "own-HEART-.....-PLANT-L99999999999999999999",
    "own-HEART-....-PLANT-L3",
    "own-HEART--.....-PLANT-L3",
    "own-heart-.....-plant-L3",
    "own-HEART-..#..-PLANT-L3",
    "own-HEART-.._..-PLANT-L3",
    "own-HEART-.. ..-PLANT-L3",
    "own-HEART-..É.-PLANT-L3",
    "HEART-.....-PLANT-L3",
  )
  expect Design.from_key(key) is none
}

test "a dam has 4 to 9 columns and 3 to 8 rows, and its spur isn't in an outer column" {
  for width in 0..=11 {
    for height in 0..=10 {
      for spur in 0..=11 {
        key = "own-{(".".repeat(width) + "-").repeat(height)}R{spur}"
        is_allowed = width is 4..=9 and height is 3..=8 and spur >= 2 and spur <= width - 1
        expect Design.from_key(key)?.key() == if is_allowed { some(key) } else { none }
      }
    }
  }
}

expect Design.from_grid(grid_of("~~~~ CART .... .... ^#__"))?.key() == "own-CART-....-....-R2"
expect Design.from_grid(grid_of("~~~~ CART .... .... _#_^")) is none
