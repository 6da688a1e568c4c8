import ./model { Language, ModelEntry, words_up_to }
import ./samples { english, rules_of, word_set }
import ./stem_file

fn packed(words: Str) -> Text {
  pack(english(), word_set(words).keys())
    .map(entry => stem_file.format_entry(:ascii, entry))
    .join(" ")
}

test "a family becomes one line" {
  expect packed("") == ""
  expect packed("queries query cached cache caching kubectl") == "cache/DG kubectl query/S"
  expect packed("lock locks locked unlock unlocks unlocked") == "lock/DSU"
}

test "a prefix isn't given to a stem if it would form an extra with a suffix" {
  expect packed("lock locks locked unlock unlocked") == "lock/DS unlock/D"
}

test "a stem that isn't approved isn't used" {
  expect packed("locks locked relocks") == "locked locks/R"
}

test "words that differ in case aren't relatives" {
  expect packed("API APIs api Apis") == "API/S Apis api"
}

test "a line gives up a flag that another line has made needless" {
  expect packed("cach cached cache caches") == "cach cache/DS"
}

// Families of words with some of their members missing, which is where extras come from.
fn approved_words(language: Language, families: [ModelEntry], gaps: [u8]) -> Set<Text> {
  var words = language.accepted(families.first_items(4))
  for gap in gaps.first_items(4) {
    if not words.is_empty() { words.swap_remove(copy words.key_at(Int(gap) % words.size)) }
  }

  words
}

test "the model accepts just the approved words" (
  language: Language,
  families: List<ModelEntry>,
  gaps: List<u8>,
) {
  approved = approved_words(language, families, gaps)
  entries = pack(rules_of(language.file()), approved.keys())
  for word in words_up_to(7) {
    expect entries.any(entry => language.ways(entry.stem, entry.flags, word) > 0)
      == approved.has(word)
  }

  // A stem of seven letters could also form longer words than those.
  expect dictionary.expand(rules_of(language.file()), entries) == approved
}

test "every line and flag is needed, whatever the order of the words" (
  language: Language,
  families: List<ModelEntry>,
  gaps: List<u8>,
) {
  (affixes, approved) = (rules_of(language.file()), approved_words(language, families, gaps))
  entries = pack(affixes, approved.keys())
  expect pack(affixes, approved.keys().reversed()) == entries
  expect Set.of(entries.map(entry => entry.stem)).size == entries.size
  for index, entry in entries {
    others = entries[..index] + entries[index + 1..]
    expect dictionary.expand(affixes, others) != approved
    for flag in entry.flags {
      smaller = Entry { stem: entry.stem, flags: entry.flags.filter(other => other != flag) }
      expect dictionary.expand(affixes, others + [smaller]) != approved
    }
  }
}

// Tries each flag in turn from the last, and expands the line again without it.
fn slowly_trimmed(affixes: Affixes, entry: Entry, needed: Set<Text>) -> Entry {
  var trimmed = copy entry
  for flag in reverse entry.flags {
    smaller = Entry { stem: entry.stem, flags: trimmed.flags.filter(other => other != flag) }
    if dictionary.expand(affixes, [smaller]).has_all(needed) { trimmed = smaller }
  }

  trimmed
}

test "a line drops just the flags that trying them one by one would" (
  language: Language,
  family: ModelEntry,
  shared: u32,
) {
  affixes = rules_of(language.file())
  entry = Entry { stem: family.stem(), flags: affixes.groups.keys() }
  approved = dictionary.expand(affixes, [entry])
  var counts = List.filled_by(approved.size, number => 1 + (Int(shared) >> (number % 32) & 1))
  needed = Set.of(approved.keys().filter(word => counts[number_of(approved, word)] == 1))
  var trimmed = copy entry
  drop_flags(affixes, approved, edit counts, edit trimmed)
  expect trimmed == slowly_trimmed(affixes, entry, needed)
}

fn subsets(items: [Text]) -> List<List<Text>> {
  last = items.last() else return [[]]
  without = subsets(items[..items.size - 1])
  without + without.map(subset => subset + [last])
}

// Tries every set of flags on every word, and then every way of covering the words with those. A
// set of words is a mask with a bit for each.
fn fewest_lines(affixes: Affixes, approved: Set<Text>, flag_sets: [List<Text>]) -> Int {
  var masks = Set<Int>()
  for stem in approved {
    for flags in flag_sets {
      formed = dictionary.expand(affixes, [Entry { stem, flags }])
      if not approved.has_all(formed) { continue }
      masks.add(formed.filter_map(word => approved.position(word)).sum(bit => 1 << bit))
    }
  }

  var reached = Set.of([0]), lines = 0
  while not reached.has((1 << approved.size) - 1) {
    reached = Set.of(reached.keys().flat_map(done => masks.map(mask => done | mask)))
    lines += 1
  }

  lines
}

test "every part of a family of twelve packs nearly as well as it could" {
  set_time_limit(120s)
  affixes = english()
  verb = Entry { stem: "lock", flags: ["D", "G", "R", "S", "U"] }
  flag_sets = subsets(verb.flags)
  var total = 0, best_total = 0
  for words in subsets(dictionary.expand(affixes, [verb]).keys()) {
    approved = Set.of(words)
    (lines, best) = (pack(affixes, words).size, fewest_lines(affixes, approved, flag_sets))
    expect best <= lines <= best + 1
    total += lines
    best_total += best
  }

  expect total * 100 <= best_total * 101
}
