// The facts in this browser's storage.
import json
import storage
import widgets/toasts
import ./fact { Fact, prefix }

// A fact that the storage has refused, and the text that it was to replace.
data Unsaved { fact: Fact, replaces: Text? }

var stored = read_all()
var unsaved = Map<Text, Unsaved>()

live other_tabs = storage.watch(prefix, on.outside_change: read_again())

// The page goes on with what it couldn't save.
pub live facts = @stored.filter((key, _) => not @unsaved.has(key)).values()
  + @unsaved.values().map(it => copy it.fact)

fn read_all() -> Map<Text, Fact> {
  var found = Map<Text, Fact>()
  for key in Storage.keys(:local) {
    if not key.starts_with(prefix) { continue }
    text = Storage.get(:local, key) else continue
    found[key] = json.try_decode<Fact>(text) else continue
  }

  found
}

pub fn read_again() {
  @stored = read_all()
  drop_overtaken()
}

// What another tab has saved since is the later move.
fn drop_overtaken() {
  @unsaved.retain((key, it) => Storage.get(:local, key) == it.replaces)
}

// This also tries again with any that were refused before.
pub fn save(new: [Fact]) {
  drop_overtaken()
  for fact in new {
    @unsaved[fact.key()] = Unsaved { fact, replaces: Storage.get(:local, fact.key()) }
  }

  for it in replace(edit @unsaved, Map()).values() {
    key = it.fact.key()
    if write(it.fact) { @stored[key] = it.fact } else { @unsaved[key] = it }
  }
}

// A key is never removed, and only ever holds a fact whose key it is.
fn write(fact: Fact) -> Bool { Storage.set(:local, fact.key(), json.encode(fact)) }

// Once it's dismissed, it stays away until a save has worked.
task warn {
  run while not @unsaved.is_empty()

  text = "Your changes couldn't be saved on this device."
  _ = await toasts.show_with_button(text, "OK", kind: :error, duration: 0s)
}
