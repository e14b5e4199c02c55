// Which dam to play. Each has a key, which names it in addresses and in what's saved.
import time { Date }
import ./campaign { levels }
import ./rules/design { Design, key_leads_back }
import ./rules/puzzle { Puzzle }
import ./search/freezer { Freezer, Recipe }
import ./search/verdict { Checked, Fault }

pub table Wilderness | title: Str | recipe: Recipe {
  brook              | "Brook"    | Recipe { width: 6, height: 5, par: 5 }
  river              | "River"    | Recipe { width: 7, height: 7, par: 8 }
  torrent            | "Torrent"  | Recipe { width: 9, height: 8, par: 11 }
}

const daily_recipe = Recipe { width: 8, height: 7, par: 9 }
const aim = "Drain it into the valley, and keep the village dry."

// The title of a homemade dam that has no name.
pub const unnamed = "Homemade dam"

pub type Choice = level(index: Size) | daily(Date) | wild(kind: Wilderness, seed: u32) | own(Design)

pub fn Choice.key(self) -> Text {
  match self {
    :level(index) => "{index + 1}"
    :daily(date) => "{date}"
    :wild(kind, seed) => "{kind.name}-{seed}"
    :own(design) => design.key()
  }
}

// No two dams share their stars or their saved melts.
pub proof fn keys_differ(a: Choice, b: Choice) {
  claim if a.key() == b.key() { a == b }

  if a is :own(design) { key_leads_back(design) }
  if b is :own(design) { key_leads_back(design) }
}

// A homemade dam's key is never taken for another kind of dam's.
pub proof fn own_key_leads_back(design: Design) {
  claim Choice.from_key(Choice.own(design).key()) == :own(design)

  key_leads_back(design)
}

pub fn Choice.from_key(key: Str) -> Choice? {
  if Design.from_key(key) is some(design) { return :own(design) }
  if Date.parse(key) is some(date) { return :daily(date) }
  if key.cut('-') is (name, some(seed)) {
    return :wild(try Wilderness.from_name(name), try u32.of(try seed.to_int()))
  }

  number = try key.to_int()
  if 1 <= number <= levels.size { :level(Size(number - 1)) } else { none }
}

// A puzzle and the choice that names it. Other files can't build one, so they can't file one dam's
// stars under another's key.
pub type Chosen { pub readonly choice: Choice, pub readonly puzzle: Puzzle }
  claim if @choice is :level(index) {
    index < levels.size and identical(@puzzle, levels[index].puzzle)
  }
  // A homemade dam is played with just its own squares, and a safe order that's verified for them.
  claim if @choice is :own(design) { @puzzle.dam.grid == design.grid() }

pub const first_dam: Chosen = chosen_level(0)

fn chosen_level(index: Size) -> Chosen {
  Chosen { choice: :level(index), puzzle: copy levels[index].puzzle }
}

pub fn Chosen.homemade(checked: Checked) -> Chosen fails Fault {
  claim succeeds == (checked.verdict is :ready(_))
  claim if succeeds { result.choice == :own(checked.design) }

  match checked.verdict {
    :unready(fault) => fail copy fault
    :ready(puzzle) => Chosen { choice: :own(checked.design), puzzle }
  }
}

// A daily or wild dam that's being made.
pub type Making { pub readonly choice: Choice, freezer: Freezer }
  claim @choice is :daily(_) | :wild(_, _)

// Returns the dam once it's ready.
pub fn Making.work(edit self) -> Chosen? {
  claim @choice == old @choice
  claim if result is some(chosen) { chosen.choice == @choice }

  Chosen { choice: @choice, puzzle: try @freezer.work() }
}

pub fn Making.progress(self) -> F64 { @freezer.progress() }

// A dam of the campaign is ready, a homemade one has to be checked, and any other has to be made.
pub type Source = ready(Chosen) | to_freeze(Making) | to_check(Design)

pub fn Choice.source(self) -> Source {
  claim match result {
    :ready(chosen) => chosen.choice == self
    :to_freeze(making) => making.choice == self
    :to_check(design) => self == :own(design)
  }

  freezer = match self {
    :level(index) => return :ready(chosen_level(index))
    :daily(date) => Freezer(daily_recipe, date.day_number())
    :wild(kind, seed) => Freezer(kind.recipe, seed)
    :own(design) => return :to_check(design)
  }

  :to_freeze(Making { choice: self, freezer })
}

// The small line above its name.
pub fn Choice.caption(self) -> Text {
  match self {
    :level(index) => "Dam {index + 1} of {levels.size}"
    :daily(date) => "{date}"
    :wild(_, seed) => "Wild dam no. {seed}"
    :own(_) => "From the workshop"
  }
}

pub fn Choice.title(self) -> Text {
  match self {
    :level(index) => copy levels[index].name
    :daily(_) => "The Daily Dam"
    :wild(kind, _) => "Wild {kind.title}"
    :own(_) => unnamed
  }
}

pub fn Choice.tip(self, has_begun: Bool) -> Text {
  match self {
    :level(0) if has_begun => campaign.second_tip
    :level(index) => copy levels[index].tip
    :daily(_) => "Everyone gets the same dam on the same day. {aim}"
    :wild(_, _) => "This dam has only just frozen. {aim}"
    :own(_) => "Somebody made this dam by hand. {aim}"
  }
}

// What to play afterward. Past the campaign's end, there are always wild dams.
pub fn Choice.next(self, seed: u32) -> Choice {
  match self {
    :level(index) if index + 1 < levels.size => :level(index + 1)
    :level(_) => :wild(:torrent, seed)
    :daily(_) | :own(_) => :wild(:river, seed)
    :wild(kind, _) => :wild(kind, seed)
  }
}
