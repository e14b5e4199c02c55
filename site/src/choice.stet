// Which dam to play. Each has a key, which names it in addresses and in what's saved.
import ./campaign { levels }

pub type Choice = level(index: Size)

pub fn Choice.key(self) -> Text {
  match self {
    :level(index) => "{index + 1}"
  }
}

pub fn Choice.from_key(key: Str) -> Choice? {
  number = try key.to_int()
  if 1 <= number <= levels.size { :level(Size(number - 1)) } else { none }
}

// The small line above its name.
pub fn Choice.caption(self) -> Text {
  match self {
    :level(index) => "Dam {index + 1} of {levels.size}"
  }
}

pub fn Choice.title(self) -> Text {
  match self {
    :level(index) => copy levels[index].name
  }
}

pub fn Choice.tip(self) -> Text {
  match self {
    :level(index) => copy levels[index].tip
  }
}

// The campaign's next dam, if there is one.
pub fn Choice.next(self) -> Choice? {
  if self is :level(index) and index + 1 < levels.size { :level(index + 1) } else { none }
}
