import test_tabs { BrowserTab, TestColor, css, wait }
import ../playing { melt, open_game, square }

with test_tabs

// The color near a square's bottom left corner, clear of its letter. The canvases start at the
// window's corner.
fn color_of(tab: BrowserTab, layer: Str, row: Int, column: Int) -> TestColor {
  box = tab.bounding_box(square(row, column))
  tab.color_at(css("canvas#{layer}"), box.x + box.width * 0.09, box.y + box.height * 0.75)
}

// Reads the first dam back from the pixels: `W` is wet ice, `D` dry ice, `~` water and `.` a gap.
fn painted(tab: BrowserTab) -> Text {
  var picture = ""
  for row in 1..=4 {
    for column in 0..6 {
      color = color_of(tab, "middle", row, column)
      picture.add(match color.r {
        _ if color.a == 0 => "."
        0..=100 => "~"
        101..=199 => "D"
        else => "W"
      })
    }

    picture.add(" ")
  }

  picture.trim()
}

test "the canvas shows the ice, the wet letters and the water where the rules have them" {
  tab = open_game()
  wait(1s)
  expect painted(tab) == "WWWWWW D..D.D D.DDDD DDDD.D"
  melt(tab, "11")
  wait(2s)
  expect painted(tab) == "W~WWWW W~~W.D W~WDDD DWDD.D"
}

// Whether there's water on the ground just below a column.
fn is_wet_below(tab: BrowserTab, column: Int) -> Bool {
  box = tab.bounding_box(square(4, column))
  color = tab.color_at(css("canvas#middle"), box.x + box.width * 0.6, box.y + box.height * 1.25)
  color.a == 255 and color.b > 150
}

test "the water comes out on the side that was opened, and only there" {
  tab = open_game()
  melt(tab, each("11 23 34", "11 41"))
  wait(4s)
  is_drained = tab.name_of(square(3, 4)).starts_with("Water")
  expect is_wet_below(tab, 4) == is_drained
  expect is_wet_below(tab, 0) == not is_drained
}

test "pointing at a letter tints the pieces that it would leave" {
  tab = open_game()
  tab.hover(square(1, 2))
  wait(1s)
  (p, o) = (color_of(tab, "middle", 1, 1), color_of(tab, "middle", 1, 3))
  expect p.r > p.g + 40 and o.g > o.r + 40
}

test "the hinted letter is gold" {
  tab = open_game()
  tab.click("Hint")
  wait(1s)
  expect color_of(tab, "middle", 1, 1).b < 130 and color_of(tab, "middle", 1, 4).b > 200
}

// Names the glow in a gap of the third dam, whose valley is on the left and village on the right.
fn glow_in(tab: BrowserTab, row: Int, column: Int) -> Text {
  color = color_of(tab, "back", row, column)
  if color.r > 100 { "orange" } else if color.g > 70 { "green" } else { "dark" }
}

test "gaps glow green toward the valley and orange toward the village, and are otherwise dark" {
  tab = open_game("/?dam=3")
  wait(1s)
  gaps = [(5, 1), (4, 2), (5, 5), (4, 4), (2, 2), (2, 4)]
  expect gaps.map(((row, column)) => glow_in(tab, row, column))
    == ["green", "green", "orange", "orange", "dark", "dark"]
}

test "the line under each column says which side it's above" {
  tab = open_game("/?dam=3")
  wait(1s)
  var sides = ""
  for column in [0, 2, 4, 5] {
    box = tab.bounding_box(square(5, column))
    x = box.x + box.width * if column == 2 or column == 5 { 0.85 } else { 0.15 }
    color = tab.color_at(css("canvas#front"), x, box.y + box.height * 1.21)
    sides.add(if color.a < 200 { "?" } else if color.r > color.g { "^" } else { "_" })
  }

  expect sides == "__^^"
}
