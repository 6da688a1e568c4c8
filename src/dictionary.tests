import ./model { Language, ModelEntry }
import ./samples { english, rules_of, word_set }

fn words_of(affixes: Affixes, stem: Str, flags: Str) -> Set<Text> {
  expand(affixes, [Entry { stem, flags: flags.char_list().map(flag => "{flag}") }])
}

test "a stem is a word, and so is what each of its rules makes" {
  expect words_of(english(), "query", "") == word_set("query")
  expect words_of(english(), "cache", "SDG") == word_set("cache caches cached caching")
}

test "one prefix joins one suffix, if both combine" {
  expect words_of(english(), "lock", "URS") == word_set("lock locks unlock unlocks relock relocks")
  expect words_of(english(), "lock", "NS") == word_set("lock locks nonlock")
  expect words_of(english(), "lock", "UB") == word_set("lock lockable unlock")
}

test "the flags of two lines don't combine, even on the same stem" {
  entries = [Entry { stem: "lock", flags: ["U"] }, Entry { stem: "lock", flags: ["S"] }]
  expect expand(english(), entries) == word_set("lock locks unlock")
}

test "a prefix's condition sees the suffix" {
  affixes = rules_of("PFX P Y 1\nPFX P 0 x ab\nSFX S Y 1\nSFX S 0 b .")
  expect words_of(affixes, "a", "PS") == word_set("a ab xab")
}

test "expanding agrees with a checker that works backward" (language: Language, entry: ModelEntry) {
  entries = [Entry { stem: entry.stem(), flags: language.names(entry.flags) }]
  expect expand(rules_of(language.file()), entries) == language.accepted([entry])
}
