part of fingerprint

// Two traces whose words differ in just one place never collide.
pub proof fn one_word_matters(before: [u64], first: u64, second: u64, after: [u64]) {
  require first != second
  decreases after.size
  claim hash_words(before + [first] + after) != hash_words(before + [second] + after)

  if after.last() is some(last) {
    rest = after[..after.size - 1]
    one_word_matters(before, first, second, rest)
    hash_takes_word(before + [first] + rest, last)
    hash_takes_word(before + [second] + rest, last)
  } else {
    hash_takes_word(before, second)
    absorb_is_undone(hash_words(before), first, second)
  }
}

proof fn hash_takes_word(words: [u64], word: u64) {
  claim hash_words(words + [word]) == absorb(hash_words(words), word)
  claim undo_absorb(hash_words(words + [word]), word) == hash_words(words)

  absorb_is_undone(hash_words(words), word, word)
}

proof fn absorb_is_undone(hash: u64, word: u64, undone: u64) {
  claim (undo_absorb(absorb(hash, word), undone) == hash) == (undone == word)

  start = (hash +% splitmix.increment) ^ word
  first = start ^ (start >> 30)
  once = first *% 0xbf58_476d_1ce4_e5b9
  second = once ^ (once >> 27)
  twice = second *% 0x94d0_49bb_1331_11eb
  mixed = twice ^ (twice >> 31)
  prove mixed ^ (mixed >> 31) ^ (mixed >> 62) == twice by bits
  inverse_undoes_product(second, 0x94d0_49bb_1331_11eb, 0x3196_42b2_d24d_8ec3)
  prove second ^ (second >> 27) ^ (second >> 54) == once by bits
  inverse_undoes_product(first, 0xbf58_476d_1ce4_e5b9, 0x96de_1b17_3f11_9089)
  prove first ^ (first >> 30) ^ (first >> 60) == start by bits
  prove undo_absorb(mixed, undone) == (start ^ undone) -% splitmix.increment
}

proof fn inverse_undoes_product(n: u64, factor: u64, inverse: u64) {
  require factor *% inverse == 1
  claim n *% factor *% inverse == n

  prove n *% factor *% inverse == n *% (factor *% inverse)
}
