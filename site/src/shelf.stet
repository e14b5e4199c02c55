// The homemade dams that have been opened. Their stars and games are in the player's progress.
import ./fact { Entry, Fact }

pub type Shelf { entries: List<Entry> }
  claim is_latest_first(@entries)

pub spec fn is_latest_first(entries: [Entry]) -> Bool {
  every lower in 0..entries.size {
    every higher in 0..lower { entries[higher].rank >= entries[lower].rank }
  }
}

pub fn Shelf.new(take entries: List<Entry>) -> Shelf {
  proved require is_latest_first(entries)

  Shelf { entries }
}

// This is "Homemade", as the page shows it.
pub fn Shelf.listed(self) -> List<Entry> {
  claim is_latest_first(result)

  @entries.filter(entry => entry.is_listed)
}

fn Shelf.entry_of(self, dam: Str) -> Entry? { @entries.first_where(entry => entry.dam == dam) }

pub fn Shelf.name_of(self, dam: Str) -> Text { @entry_of(dam)?.name else "" }

// The entry that puts this dam first.
pub fn Shelf.listing(self, dam: Str, name: Str, par: Int) -> Entry {
  claim result == Entry { dam, name, par, rank: result.rank }
  claim every other in @entries { other.rank < result.rank }

  Entry { dam, name, par, rank: 1 + (@entries.map(entry => entry.rank).max() else 0) }
}

// The entry that takes this dam off the list.
pub fn Shelf.removal(self, dam: Str) -> Entry? {
  claim (result is none) == @entries.all(entry => entry.dam != dam)
  claim if result is some(entry) { entry.dam == dam and not entry.is_listed }

  Entry { ..try @entry_of(dam), is_listed: false }
}

fn Shelf.take_in(edit self, entry: Entry) {
  // The dam has just this entry, and the others keep theirs, in order.
  claim @entries.has(entry) and @entries.count(it => it.dam == entry.dam) == 1
  claim @entries.filter(it => it.dam != entry.dam)
    == (old @entries).filter(it => it.dam != entry.dam)
  claim if (old @entries).all(it => it.rank <= entry.rank) { @entries.first() == entry }
  claim @entries == inserted(without(old @entries, entry.dam), entry)

  proof inserting_commutes(without(@entries, entry.dam), entry, entry.dam)
  proof filters_commute(@entries, entry.dam, entry.dam)
  @entries.retain(it => it.dam != entry.dam)
  @entries.insert(@entries.find_where(it => it.rank <= entry.rank) else @entries.size, entry)
  prove @entries == inserted(without(old @entries, entry.dam), entry)
}

pub fn Shelf.with_facts(take self, facts: [Fact]) -> Shelf {
  // No dam loses its entry, unless it's to one that was saved for that dam.
  claim every entry in (old self).entries { result.has_kept(entry, facts) }
  claim every fact in facts {
    if fact is :homemade(entry) { result.has_kept(entry, facts) }
  }

  claim result.entries == after_facts((old self).entries, facts)

  for i, fact in facts {
    invariant @entries == after_facts(old @entries, facts[..i])

    if fact is :homemade(entry) { @take_in(entry) }
  }

  self
}

spec fn Shelf.has_kept(self, entry: Entry, facts: [Fact]) -> Bool {
  any it in @entries {
    it == entry or (it.dam == entry.dam and facts.has(:homemade(it)))
  }
}

// A dam that's opened comes first in "Homemade", with the others in their order. The page makes the
// list afresh from the facts, so `before` and `after` are the facts on each side of the save.
pub proof fn opened_comes_first(
  start: Shelf,
  before: [Fact],
  after: [Fact],
  dam: Str,
  name: Str,
  par: Int,
) {
  spec entry = start.with_facts(before).listing(dam, name, par)

  // The save has put this entry in place of any that the dam had, and left the other dams' alone.
  require has_just(after, entry) and of_other_dams(after, dam) == of_other_dams(before, dam)

  claim start.with_facts(after).listed()
    == [entry] + without(start.with_facts(before).listed(), dam)

  others_keep_their_order(start.entries, before, dam)
  others_keep_their_order(start.entries, after, dam)
  is_there_once(start.entries, after, entry)
  highest_is_first(after_facts(start.entries, after), entry)
  filters_commute(after_facts(start.entries, before), dam, dam)
}

// The storage may give the facts back in any order. The list then has the same entries, and is
// still latest first, so only dams that were opened at once can change places.
pub proof fn any_order_lists_the_same(start: Shelf, facts: [Fact], shuffled: [Fact], entry: Entry) {
  require is_permutation(facts, shuffled) and has_one_entry_a_dam(facts)
  claim start.with_facts(facts).listed().has(entry)
    == start.with_facts(shuffled).listed().has(entry)

  which_are_there(start.entries, facts, entry)
  which_are_there(start.entries, shuffled, entry)
}

spec fn has_just(facts: [Fact], entry: Entry) -> Bool {
  facts.has(:homemade(entry)) and every fact in facts {
    if fact is :homemade(it) and it.dam == entry.dam { it == entry }
  }
}

spec fn has_one_entry_a_dam(facts: [Fact]) -> Bool {
  every fact in facts {
    if fact is :homemade(entry) { has_just(facts, entry) }
  }
}

spec fn of_other_dams(facts: [Fact], dam: Str) -> [Fact] {
  facts.filter(fact => fact is :homemade(entry) and entry.dam != dam)
}

spec fn without(entries: [Entry], dam: Str) -> [Entry] { entries.filter(it => it.dam != dam) }

// The rest of this file only serves to prove those two, by induction on the facts.

spec fn inserted(entries: [Entry], entry: Entry) -> [Entry] {
  claim if is_latest_first(entries) { is_latest_first(result) }

  place = entries.find_where(it => it.rank <= entry.rank) else entries.size
  entries[..place] + [entry] + entries[place..]
}

spec fn after_facts(entries: [Entry], facts: [Fact]) -> [Entry] {
  claim if is_latest_first(entries) { is_latest_first(result) }
  decreases facts.size

  last = facts.last() else return entries
  so_far = after_facts(entries, facts[..facts.size - 1])
  if last is :homemade(entry) { inserted(without(so_far, entry.dam), entry) } else { so_far }
}

// One dam's entries have no bearing on the order of the others.
proof fn others_keep_their_order(entries: [Entry], facts: [Fact], dam: Str) {
  require is_latest_first(entries)
  claim without(after_facts(entries, facts), dam)
    == after_facts(without(entries, dam), of_other_dams(facts, dam))

  if facts.size > 0 {
    spec earlier = facts[..facts.size - 1]
    spec last = facts[facts.size - 1]
    spec so_far = after_facts(entries, earlier)
    others_keep_their_order(entries, earlier, dam)
    if last is :homemade(entry) {
      filters_commute(so_far, dam, entry.dam)
      inserting_commutes(without(so_far, entry.dam), entry, dam)
    }
  }
}

proof fn inserting_commutes(entries: [Entry], entry: Entry, dam: Str) {
  require is_latest_first(entries)
  claim without(inserted(entries, entry), dam)
    == if entry.dam == dam { without(entries, dam) } else { inserted(without(entries, dam), entry) }

  spec place = entries.find_where(it => it.rank <= entry.rank) else entries.size
  spec higher = without(entries[..place], dam)
  spec lower = without(entries[place..], dam)

  // Leaving a dam out on each side of the entry's place keeps that place between them.
  prove without(entries, dam) == higher + lower
  goes_between(higher, entry, lower)
}

proof fn goes_between(higher: [Entry], entry: Entry, lower: [Entry]) {
  require higher.all(it => it.rank > entry.rank) and lower.all(it => it.rank <= entry.rank)
  claim inserted(higher + lower, entry) == higher + [entry] + lower
}

proof fn filters_commute(entries: [Entry], dam: Str, other: Str) {
  claim without(without(entries, dam), other) == without(without(entries, other), dam)
  claim without(without(entries, dam), dam) == without(entries, dam)
  claim without(entries.filter(it => it.is_listed), dam)
    == without(entries, dam).filter(it => it.is_listed)

  if entries.size > 0 { filters_commute(entries[..entries.size - 1], dam, other) }
}

proof fn is_there_once(entries: [Entry], facts: [Fact], entry: Entry) {
  require has_just(facts, entry)
  claim after_facts(entries, facts).has(entry)
  claim after_facts(entries, facts).count(it => it.dam == entry.dam) == 1

  if facts[facts.size - 1] != :homemade(entry) {
    is_there_once(entries, facts[..facts.size - 1], entry)
  }
}

proof fn highest_is_first(entries: [Entry], entry: Entry) {
  require is_latest_first(entries) and without(entries, entry.dam).all(it => it.rank < entry.rank)
  require entries.has(entry) and entries.count(it => it.dam == entry.dam) == 1
  claim entries == [entry] + without(entries, entry.dam)

  prove entries == [entries[0]] + entries[1..]
  prove entries[1..].all(it => it.dam != entry.dam)
}

proof fn which_are_there(entries: [Entry], facts: [Fact], entry: Entry) {
  require has_one_entry_a_dam(facts)

  spec is_replaced = facts.any(fact => fact is :homemade(it) and it.dam == entry.dam)
  claim after_facts(entries, facts).has(entry)
    == (facts.has(:homemade(entry)) or (entries.has(entry) and not is_replaced))

  if facts.size > 0 { which_are_there(entries, facts[..facts.size - 1], entry) }
}
