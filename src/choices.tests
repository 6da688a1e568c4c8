import ./leads
import ./model { Language, ModelEntry }
import ./samples { english, rules_of, word_set }

fn lines_for(stem: Str, approved: Str, affixes: Affixes = english()) -> Text {
  flags = leads.find(affixes, word_set(approved)).get(stem) else []
  for_stem(affixes, word_set(approved), stem, flags)
    .map(entry => stem_file.format_entry(:ascii, entry))
    .sorted()
    .join(" ")
}

test "a stem takes every flag whose words are approved" {
  expect lines_for("lock", "lock") == "lock"
  expect lines_for("lock", "lock locks locked Locking") == "lock/DS"
  expect lines_for("lock", "lock locks unlock unlocks") == "lock/SU"
}

test "a prefix and a suffix are kept apart if they'd form an extra word" {
  expect lines_for("lock", "lock locks unlock") == "lock/S lock/U"
  expect lines_for("lock", "lock locks locked unlock unlocked relock lockable")
    == "lock/BDS lock/BDU lock/BRU"
}

test "a flag is refused if any one of its words is extra" {
  both = rules_of("SFX A Y 2\nSFX A 0 s .\nSFX A 0 ed .\nPFX A Y 1\nPFX A 0 un .")
  expect lines_for("lock", "lock locks unlock unlocks unlocked", both) == "lock"
  expect lines_for("lock", "lock locks locked unlock unlocks", both) == "lock"
  expect lines_for("lock", "lock locks locked unlock unlocks unlocked", both) == "lock/A"
}

test "a stem that ends with a backslash takes no flags" {
  expect lines_for("C:\\", "C:\\ C:\\s") == "C:\\"
}

// Grows two sets from every flag, and expands the whole line at each step.
fn slow_lines(affixes: Affixes, approved: Set<Text>, stem: Str) -> List<Entry> {
  safe = affixes.groups.keys()
    .filter(flag => approved.has_all(dictionary.expand(affixes, [Entry { stem, flags: [flag] }])))
    .sorted()
  if safe.is_empty() { return [Entry { stem, flags: [] }] }

  order = safe.sorted_by(flag => affixes.groups[flag].any(rule => rule.side is :prefix))
  var lines = List<Entry>()
  for seed in order {
    for tried in [copy order, order.reversed()] {
      var flags: List<Flag> = [seed]
      for next in tried {
        larger = Entry { stem, flags: flags + [next] }
        if approved.has_all(dictionary.expand(affixes, [larger])) { flags.push_unique(next) }
      }

      lines.push_unique(Entry { stem, flags: flags.sorted() })
    }
  }

  lines
}

test "a stem's lines are those that growing a set from every flag finds, in that order" (
  language: Language,
  family: ModelEntry,
  gaps: List<u8>,
) {
  affixes = rules_of(language.file())
  (stem, flags) = (family.stem(), affixes.groups.keys())
  var approved = dictionary.expand(affixes, [Entry { stem, flags }])
  for gap in gaps.first_items(3) {
    approved.swap_remove(copy approved.key_at(Int(gap) % approved.size))
    approved.add(stem)
  }

  expect for_stem(affixes, approved, stem, flags) == slow_lines(affixes, approved, stem)
}

// Drawn rules seldom have several flags that clash.
test "a stem's lines are the slow model's, whichever prefixes and suffixes go together" {
  (prefixes, suffixes) = (["un", "re"], ["s", "ed", "ing"])
  joined = prefixes.flat_map(prefix => suffixes.map(suffix => "{prefix}lock{suffix}"))
  var approved = word_set("lock locks locked locking lockable unlock relock nonlock")
  approved.extend(joined.filter(_ => each(true, false)))
  expect for_stem(english(), approved, "lock", english().groups.keys())
    == slow_lines(english(), approved, "lock")
}
