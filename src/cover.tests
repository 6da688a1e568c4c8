// Each list is a candidate, with its stem first. Every word can also stand alone.
fn chosen_from(lists: [List<Size>], word_count: Size) -> List<List<Size>> {
  var candidates = lists.map(words => Candidate { stem: words[0], words })
  for word in 0..word_count { candidates.push(Candidate { stem: word, words: [word] }) }
  choose(candidates, word_count).map(index => candidates[index].words).sorted()
}

test "a stem covers its relatives, and a stranger stands alone" {
  expect chosen_from([[0, 1, 2]], 4) == [[0, 1, 2], [3]]
  expect chosen_from([], 0).is_empty()
}

test "stems that need a line anyway go first, however small" {
  expect chosen_from([[0, 2, 3], [1, 4, 5], [2, 3, 4, 5]], 6) == [[0, 2, 3], [1, 4, 5]]
}

test "a stem favors the words that nothing else covers well" {
  // These are lock, locked, locking, locks, lockable, unlock, unlocked and unlocking.
  expect chosen_from([[0, 1, 2, 5, 6, 7], [0, 1, 2, 3, 4], [5, 6, 7]], 8)
    == [[0, 1, 2, 3, 4], [5, 6, 7]]
}

test "of two words that form each other, one is the stem" {
  expect chosen_from([[0, 1], [1, 0]], 2) == [[0, 1]]
}

type Word = Int where 0 <= it < 8

test "every word is covered, and no stem is used twice" (offers: List<(Word, List<Word>)>) {
  lists = offers.map(((stem, others)) => Set.of(([stem] + others).map(word => Size(word))).keys())
  chosen = chosen_from(lists, 8)
  expect Set.of(chosen.flat_map(words => words)).size == 8
  expect Set.of(chosen.map(words => words[0])).size == chosen.size
}
