expect is_word("STONE") and is_word("OX") and is_word("CATS")
expect not is_word("ST") and not is_word("stone") and not is_word("A") and not is_word("")

test "every word is two to seven capitals, and is listed once" {
  for word in all_words {
    expect 2 <= word.size <= 7
    expect word.bytes.all(letter => letter is 'A'..='Z')
  }

  expect word_set.size == all_words.size
}
