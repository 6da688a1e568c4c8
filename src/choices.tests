import ./leads
import ./samples { english, rules_of, word_set }

fn lines_for(stem: Str, approved: Str, affixes: Affixes = english()) -> Text {
  flags = leads.find(affixes, word_set(approved)).get(stem) else []
  for_stem(affixes, word_set(approved), stem, flags)
    .map(entry => stem_file.format_entry(:ascii, entry))
    .sorted()
    .join(" ")
}

test "a stem takes every flag whose words are approved" {
  expect lines_for("lock", "lock") == "lock"
  expect lines_for("lock", "lock locks locked Locking") == "lock/DS"
  expect lines_for("lock", "lock locks unlock unlocks") == "lock/SU"
}

test "a prefix and a suffix are kept apart if they'd form an extra word" {
  expect lines_for("lock", "lock locks unlock") == "lock/S lock/U"
  expect lines_for("lock", "lock locks locked unlock unlocked relock lockable")
    == "lock/BDS lock/BDU lock/BRU"
}

test "a flag is refused if any one of its words is extra" {
  both = rules_of("SFX A Y 2\nSFX A 0 s .\nSFX A 0 ed .\nPFX A Y 1\nPFX A 0 un .")
  expect lines_for("lock", "lock locks unlock unlocks unlocked", both) == "lock"
  expect lines_for("lock", "lock locks locked unlock unlocks", both) == "lock"
  expect lines_for("lock", "lock locks locked unlock unlocks unlocked", both) == "lock/A"
}

test "a stem that ends with a backslash takes no flags" {
  expect lines_for("C:\\", "C:\\ C:\\s") == "C:\\"
}
