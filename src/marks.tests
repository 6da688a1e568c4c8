import ./samples { entries_of, marked_english }

// The accepted words, and then those that are keepcase, nosuggest and forbidden.
fn read_back(lines: Str) -> Text {
  (affixes, entries) = (marked_english(), entries_of(lines))
  found = find(affixes, entries)
  [accepted_words(affixes, entries), found.keepcase, found.nosuggest, found.forbidden]
    .map(words => words.keys().sorted().join(" "))
    .join("|")
}

test "a line gives its marks to every word that it forms" {
  expect read_back("") == "|||"
  expect read_back("pod/KS damn/!D key") == "damn damned key pod pods|pod pods|damn damned|"
  expect read_back("list/FSU") == "|||list lists unlist unlists"
}

test "a word's own lines outrank those that only form it" {
  expect read_back(each("cache/S caches/F", "caches/F cache/S")) == "cache|||caches"
  expect read_back(each("pod/SF pods", "pods pod/SF")) == "pods|||pod"
  expect read_back("pod/SK pods/!") == "pod pods|pod|pods|"
}

test "a word takes the marks of all the lines that count" {
  expect read_back("pod/K pod pod/!") == "pod|pod|pod|"
  expect read_back("cach/DK cache/D!") == "cach cache cached|cach cached|cache cached|"
}

test "a forbidden word has no other mark" {
  expect read_back(each("pod/KF!", "pod/K pod/F pod/!")) == "|||pod"
  expect read_back("cach/DK cache/DF") == "cach|cach||cache cached"
}
