// The homemade dams that have been opened. Their stars and games are in the player's progress.
import ./fact { Entry, Fact }

// The latest is first.
pub type Shelf { entries: List<Entry> }

pub fn Shelf.new(take entries: List<Entry>) -> Shelf { Shelf { entries } }

pub fn Shelf.listed(self) -> List<Entry> { @entries.filter(entry => entry.is_listed) }

fn Shelf.entry_of(self, dam: Str) -> Entry? { @entries.first_where(entry => entry.dam == dam) }

pub fn Shelf.name_of(self, dam: Str) -> Text { @entry_of(dam)?.name else "" }

// The entry that puts this dam first.
pub fn Shelf.listing(self, dam: Str, name: Str, par: Int) -> Entry {
  claim result == Entry { dam, name, par, rank: result.rank }
  claim every other in @entries { other.rank < result.rank }

  Entry { dam, name, par, rank: 1 + (@entries.map(entry => entry.rank).max() else 0) }
}

// The entry that takes this dam off the list.
pub fn Shelf.removal(self, dam: Str) -> Entry? {
  claim (result is none) == @entries.all(entry => entry.dam != dam)
  claim if result is some(entry) { entry.dam == dam and not entry.is_listed }

  Entry { ..try @entry_of(dam), is_listed: false }
}

fn Shelf.take_in(edit self, entry: Entry) {
  // The dam has just this entry, and the others keep theirs, in order.
  claim @entries.has(entry) and @entries.count(it => it.dam == entry.dam) == 1
  claim @entries.filter(it => it.dam != entry.dam)
    == (old @entries).filter(it => it.dam != entry.dam)
  claim if (old @entries).all(it => it.rank <= entry.rank) { @entries.first() == entry }

  @entries.retain(it => it.dam != entry.dam)
  @entries.insert(@entries.find_where(it => it.rank <= entry.rank) else @entries.size, entry)
}

pub fn Shelf.with_facts(take self, facts: [Fact]) -> Shelf {
  // No dam loses its entry, unless it's to one that was saved for that dam.
  claim every entry in (old self).entries { result.has_kept(entry, facts) }
  claim every fact in facts {
    if fact is :homemade(entry) { result.has_kept(entry, facts) }
  }

  for fact in facts {
    if fact is :homemade(entry) { @take_in(entry) }
  }

  self
}

spec fn Shelf.has_kept(self, entry: Entry, facts: [Fact]) -> Bool {
  any it in @entries {
    it == entry or (it.dam == entry.dam and facts.has(:homemade(it)))
  }
}
