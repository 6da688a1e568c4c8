import ./samples { entries_of, marked_english, rules_of }

fn arranged(lines: Str, affixes: Affixes = marked_english()) -> Text {
  arrange(affixes, Lexicon.of(affixes, entries_of(lines)))
    .map(entry => stem_file.format_entry(:ascii, entry))
    .join(" ")
}

test "marks follow the affix flags, keepcase first" {
  expect arranged("pod/!KSD") == "pod/DSK!"
  expect arranged("pod/K pods/K") == "pod/SK"
}

test "a family splits where its marks differ" {
  expect arranged("damn/!DS damns/K!") == "damn/D! damns/K!"
  expect arranged("lock/DSU lock/K") == "lock/K locked locks unlock/DS"
  expect arranged("lock/DSU unlocks/F") == "lock/DS unlock/D unlocks/F"
}

test "each forbidden word has a line to itself, with that flag alone" {
  expect arranged("list/SKF") == "list/F lists/F"
}

test "all lines are sorted together, by stem and not by how it's written" {
  expect arranged("e/K d/F c b/! a/K! a!") == "a/K! a! b/! c d/F e/K"
}

test "a word that ends with a backslash keeps its mark through an affix, or not at all" {
  affixes = rules_of("KEEPCASE K\nFORBIDDENWORD F\nSFX X Y 1\nSFX X 0 \\ .")
  expect arranged("dir/XK", affixes) == "dir/XK"
  expect arranged(each("dir/XF", "dir/XK dir/F"), affixes) fails Unmarkable { word: "dir\\" }
}
