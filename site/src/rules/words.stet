// The built-in word list, in capitals.

const building_text: Str = embed "building_words.txt"
const other_text: Str = embed "other_words.txt"
const added_text: Str = embed "added_words.txt"

// Dams are built only from everyday words.
pub const building_words: List<Text> = words_in(building_text)

// These came after links had been sent, so the freezer has to do without them.
const added_words: List<Text> = words_in(added_text)

// A melt may also leave a plural or a rarer word. The shortest come first.
pub const all_words: List<Text> =
  (building_words + words_in(other_text) + added_words).sorted_by(word => (word.size, copy word))

const word_set: Set<Text> = Set.of(all_words)
const added_set: Set<Text> = Set.of(added_words)

fn words_in(text: Str) -> List<Text> {
  var words = List<Text>()
  for word in text.words() { words.push(word) }
  words
}

pub fn is_word(letters: Str) -> Bool { word_set.has(letters) }

// The list without the added words, or with them. The rules always go by the current one.
pub type Edition = original | current

pub fn Edition.has(self, letters: Str) -> Bool {
  is_word(letters) and (self == :current or not added_set.has(letters))
}

pub fn words_starting_with(letters: Str) -> List<Text> {
  // Looking up finds just the words that melts and drafts go by.
  claim every word: Text {
    result.has(word) == (is_word(word) and word.starts_with(letters))
  }

  var found = List<Text>()
  for word in word_set {
    if word.starts_with(letters) { found.push(word) }
  }

  found
}

pub fn contains_added_word(letters: Str) -> Bool { added_words.any(word => letters.contains(word)) }
