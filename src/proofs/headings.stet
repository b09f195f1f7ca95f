part of headings

proof fn first_is_kept(words: [[u8]]) {
  require words.size > 0
  claim words.deduped().first() == words[0]
}

proof fn join_starts_with_first(words: [[u8]]) {
  require words.size > 0
  decreases words.size
  claim if words.size == 1 {
    words.join(" ") == words[0]
  } else {
    words.join(" ").starts_with(words[0] + " ")
  }

  if words.size > 1 { join_starts_with_first(words[..words.size - 1]) }
}

proof fn first_word_is_kept(words: [[u8]], word: [u8]) {
  require words.first() == word, is_word(word)
  claim words.deduped().join(" ").cut(' ').0 == word

  first_is_kept(words)
  join_starts_with_first(words.deduped())
  prove not word.has(' ')
}
