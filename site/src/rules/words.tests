expect is_word("STONE") and is_word("OX") and is_word("CATS")
expect not is_word("ST") and not is_word("stone") and not is_word("A") and not is_word("")

test "every word is two to nine capitals, and is listed once" {
  for word in all_words {
    expect 2 <= word.size <= 9
    expect word.bytes.all(letter => letter is 'A'..='Z')
  }

  expect word_set.size == all_words.size
}

pub const thirty =
  "ADDER ANTHER ASTERN AVALANCHE BIRTHDAY CRAZY CROSSWORD FAMILY FRIENDS GLACIER HAPPY "
    + "HATCH HEALTH ICICLE LADE MERRY MINER MOUNTAIN MUSIC PATTER PUZZLE RIVE SCHOOL SCREE SNOWFLAKE "
    + "THANKS UNLIT WATERFALL WHISK ZEBRA"

test "just the thirty words have been added" {
  expect all_words.filter(word => not Edition.original.has(word)).sorted().join(" ") == thirty
  expect all_words.all(word => Edition.current.has(word)) and all_words.size == 4413
}
