// Which dam to play. Each has a key, which names it in addresses and in what's saved.
import time { Date }
import ./campaign { levels }
import ./rules/puzzle { Puzzle }
import ./search/freezer { Freezer, Recipe }

pub table Wilderness | title: Str | recipe: Recipe {
  brook              | "Brook"    | Recipe { width: 6, height: 5, par: 5 }
  river              | "River"    | Recipe { width: 7, height: 7, par: 8 }
  torrent            | "Torrent"  | Recipe { width: 9, height: 8, par: 11 }
}

const daily_recipe = Recipe { width: 8, height: 7, par: 9 }
const aim = "Drain it into the valley, and keep the village dry."

pub type Choice = level(index: Size) | daily(Date) | wild(kind: Wilderness, seed: u32)

pub fn Choice.key(self) -> Text {
  match self {
    :level(index) => "{index + 1}"
    :daily(date) => "{date}"
    :wild(kind, seed) => "{kind.name}-{seed}"
  }
}

pub fn Choice.from_key(key: Str) -> Choice? {
  if Date.parse(key) is some(date) { return :daily(date) }
  if key.cut('-') is (name, some(seed)) {
    return :wild(try Wilderness.from_name(name), try u32.of(try seed.to_int()))
  }

  number = try key.to_int()
  if 1 <= number <= levels.size { :level(Size(number - 1)) } else { none }
}

// A dam of the campaign is ready, and any other has to be made.
pub type Source = ready(Puzzle) | to_freeze(Freezer)

pub fn Choice.source(self) -> Source {
  match self {
    :level(index) => :ready(copy levels[index].puzzle)
    :daily(date) => :to_freeze(Freezer(daily_recipe, date.day_number()))
    :wild(kind, seed) => :to_freeze(Freezer(kind.recipe, seed))
  }
}

// The small line above its name.
pub fn Choice.caption(self) -> Text {
  match self {
    :level(index) => "Dam {index + 1} of {levels.size}"
    :daily(date) => "{date}"
    :wild(_, seed) => "Wild dam no. {seed}"
  }
}

pub fn Choice.title(self) -> Text {
  match self {
    :level(index) => copy levels[index].name
    :daily(_) => "The Daily Dam"
    :wild(kind, _) => "Wild {kind.title}"
  }
}

pub fn Choice.tip(self, has_begun: Bool) -> Text {
  match self {
    :level(0) if has_begun => campaign.second_tip
    :level(index) => copy levels[index].tip
    :daily(_) => "Everyone gets the same dam on the same day. {aim}"
    :wild(_, _) => "This dam has only just frozen. {aim}"
  }
}

// What to play afterward. Past the campaign's end, there are always wild dams.
pub fn Choice.next(self, seed: u32) -> Choice {
  match self {
    :level(index) if index + 1 < levels.size => :level(index + 1)
    :level(_) => :wild(:torrent, seed)
    :daily(_) => :wild(:river, seed)
    :wild(kind, _) => :wild(kind, seed)
  }
}
