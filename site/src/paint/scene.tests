import test_tabs { BrowserTab, TestColor, css, wait }
import ../helpers/game_page { melt, open_game, square }
import ../helpers/workshop_page { small_draft, type_at }

with test_tabs

// The color near a square's bottom left corner, clear of its letter. The canvases start at the
// window's corner.
fn color_of(tab: BrowserTab, layer: Str, row: Int, column: Int) -> TestColor {
  box = tab.bounding_box(square(row, column))
  tab.color_at(css("canvas#{layer}"), box.x + box.width * 0.09, box.y + box.height * 0.75)
}

// Reads the squares back from the pixels: `W` is wet ice, `D` dry ice, `X` ice that's tinted red,
// `~` water and `.` a gap. The first dam is 6 by 4.
fn painted(tab: BrowserTab, columns: Int = 6, rows: Int = 4) -> Text {
  var picture = ""
  for row in 1..=rows {
    for column in 1..=columns {
      color = color_of(tab, "middle", row, column)
      picture.add(match color.r {
        _ if color.a == 0 => "."
        _ if color.r > color.g + 40 => "X"
        0..=100 => "~"
        101..=199 => "D"
        else => "W"
      })
    }

    picture.add(" ")
  }

  picture.trim()
}

test "the canvas shows the ice, the wet letters and the water where the rules have them" {
  tab = open_game()
  wait(1s)
  expect painted(tab) == "WWWWWW D..D.D D.DDDD DDDD.D"
  melt(tab, "12")
  wait(2s)
  expect painted(tab) == "W~WWWW W~~W.D W~WDDD DWDD.D"
}

test "a move doesn't make the water creep in from the lake all over again" {
  tab = open_game()
  melt(tab, "12")
  wait(2s)

  // At fewer frames a second, a single frame would fill every gap again.
  tab.set_frame_rate(20)
  wait(400ms)
  tab.click(each("Hint", square(1, 1)))
  wait(200ms)
  expect painted(tab).words().list()[2].starts_with("W~")
}

// Whether there's water on the ground just below a column.
fn is_wet_below(tab: BrowserTab, column: Int) -> Bool {
  box = tab.bounding_box(square(4, column))
  color = tab.color_at(css("canvas#middle"), box.x + box.width * 0.6, box.y + box.height * 1.25)
  color.a == 255 and color.b > 150
}

test "the water comes out on the side that was opened, and only there" {
  tab = open_game()
  melt(tab, each("12 24 35", "12 42"))
  wait(4s)
  is_drained = tab.name_of(square(3, 5)).starts_with("Water")
  expect is_wet_below(tab, 5) == is_drained
  expect is_wet_below(tab, 1) == not is_drained
}

test "pointing at a letter tints the pieces that it would leave" {
  tab = open_game()
  tab.hover(square(1, 3))
  wait(1s)
  (p, o) = (color_of(tab, "middle", 1, 2), color_of(tab, "middle", 1, 4))
  expect p.r > p.g + 40 and o.g > o.r + 40
}

test "the hinted letter is gold" {
  tab = open_game()
  tab.click("Hint")
  wait(1s)
  expect color_of(tab, "middle", 1, 2).b < 130 and color_of(tab, "middle", 1, 5).b > 200
}

// Names the glow in a gap of the third dam, whose valley is on the left and village on the right.
fn glow_in(tab: BrowserTab, row: Int, column: Int) -> Text {
  color = color_of(tab, "back", row, column)
  if color.r > 100 { "orange" } else if color.g > 70 { "green" } else { "dark" }
}

test "gaps glow green toward the valley and orange toward the village, and are otherwise dark" {
  tab = open_game("/?dam=3")
  wait(1s)
  gaps = [(5, 2), (4, 3), (5, 6), (4, 5), (2, 3), (2, 5)]
  expect gaps.map(((row, column)) => glow_in(tab, row, column))
    == ["green", "green", "orange", "orange", "dark", "dark"]
}

// Reads the signs under some columns of a row, as `_` for the valley and `^` for the village.
fn sides_under(tab: BrowserTab, row: Int, columns: [Int]) -> Text {
  var sides = ""
  for column in columns {
    box = tab.bounding_box(square(row, column))
    x = box.x + box.width * if column == 1 { 0.15 } else { 0.85 }
    color = tab.color_at(css("canvas#front"), x, box.y + box.height * 1.21)
    sides.add(if color.a < 200 { "?" } else if color.r > color.g { "^" } else { "_" })
  }

  sides
}

test "the signs say which side is which, and change over with a dam of the same size" {
  tab = open_game()
  wait(1s)
  expect sides_under(tab, 4, [1, 2, 4, 6]) == "^^__"
  melt(tab, "12 24 35")
  tab.click("Next dam")
  wait(1s)
  expect sides_under(tab, 4, [1, 2, 4, 6]) == "__^^"
}

fn has_ink_in_the_middle(tab: BrowserTab, row: Int, column: Int) -> Bool {
  box = tab.bounding_box(square(row, column))
  tab.color_at(css("canvas#middle"), box.x + box.width * 0.5, box.y + box.height * 0.46).r < 90
}

test "each block has its own letter: O and U are hollow, and T and I aren't" {
  tab = open_game()
  wait(1s)
  blocks = [(1, 4), (1, 5), (1, 6), (3, 4)]
  expect blocks.map(((row, column)) => has_ink_in_the_middle(tab, row, column))
    == [false, false, true, true]
}

test "the workshop's picture marks a run that isn't a word, and shows the water and the sides" {
  set_time_limit(120s)
  tab = small_draft()
  wait(2s)
  expect painted(tab, 5, 3) == "WWWWW ..... DDDDD" and sides_under(tab, 3, [1, 5]) == "_^"
  type_at(tab, 3, 3, "x")
  wait(2s)
  expect painted(tab, 5, 3) == "WWWWW ..... XXXXX"
  type_at(tab, 1, 5, " ")
  tab.click("Right")
  wait(2s)
  expect painted(tab, 5, 3) == "WWWW~ ~~~~~ XXXXX" and sides_under(tab, 3, [1, 5]) == "^_"
}
