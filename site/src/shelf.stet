// The homemade dams that have been opened. Their stars and games are in the player's progress.
import json { Json }

// A dam that's been removed keeps its entry, since it needs its name if it's the last game.
pub data Entry { key dam: Text, name: Text, par: Int, is_listed: Bool = true }
pub Entry is Json

// The latest is first.
pub type Shelf { entries: List<Entry> = [] }
pub Shelf is Json

pub fn Shelf.new() -> Shelf { Shelf {} }

pub fn Shelf.listed(self) -> List<Entry> { @entries.filter(entry => entry.is_listed) }

pub fn Shelf.name_of(self, dam: Str) -> Text {
  @entries.first_where(entry => entry.dam == dam)?.name else ""
}

pub fn Shelf.put_first(edit self, dam: Str, name: Str, par: Int) {
  claim @listed().first() == Entry { dam, name, par }
  claim @listed()[1..] == (old self).listed().filter(entry => entry.dam != dam)

  proof filters_commute(@entries, dam)
  @entries = [Entry { dam, name, par }] + @entries.filter(entry => entry.dam != dam)
}

proof fn filters_commute(entries: [Entry], dam: Str) {
  claim entries.filter(entry => entry.dam != dam).filter(entry => entry.is_listed)
    == entries.filter(entry => entry.is_listed).filter(entry => entry.dam != dam)

  if entries.size > 0 { filters_commute(entries[..entries.size - 1], dam) }
}

pub fn Shelf.remove(edit self, dam: Str) {
  claim every entry: Entry {
    @listed().has(entry) == ((old self).listed().has(entry) and entry.dam != dam)
  }

  for edit entry in @entries {
    if entry.dam == dam { entry.is_listed = false }
  }
}
