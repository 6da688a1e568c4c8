import ./model { Family, Glyph, Job, Language, ModelRule, Spelling }
import ./samples { english, entries_of, marked_english, rules_of, word_set }

fn revised(
  existing: Str,
  add: Str = "",
  remove: Str = "",
  keepcase: Str = "",
  nosuggest: Str = "",
  forbid: Str = "",
  unmark: Str = "",
  is_sync: Bool = false,
  affixes: Affixes = marked_english(),
) -> Revision {
  give = Marks {
    keepcase: word_set(keepcase),
    nosuggest: word_set(nosuggest),
    forbidden: word_set(forbid),
  }

  request = Request(word_set(add), word_set(remove), give, word_set(unmark), is_sync)
  revise(affixes, stem_file.parse(affixes, existing.bytes), request)
}

test "added words join their families" {
  expect revised("1\nlock/S", add: "locked locks API").file == "2\nAPI\nlock/DS\n"
}

test "adding a prefixed word doesn't add its plural" {
  expect revised("1\nlock/S", add: "unlock").file == "2\nlock/S\nunlock\n"
}

test "removing a form, a combination or the stem itself leaves the relatives" {
  expect revised("1\nlock/DSU", remove: "locks").file == "2\nlock/D\nunlock/DS\n"
  expect revised("1\nlock/DSU", remove: "unlocks").file == "2\nlock/DS\nunlock/D\n"
  expect revised("1\nlock/DSU", remove: "lock").file == "3\nlocked\nlocks\nunlock/DS\n"
}

test "a word that two stems form is removed from both" {
  expect revised("2\ncach/D\ncache/DS", remove: "cached").file == "2\ncach\ncache/S\n"
}

test "only the spelling that's named is removed" {
  expect revised("2\nGo\ngo", remove: "go GO").file == "1\nGo\n"
}

test "a word that looks blank is kept" {
  expect revised("0", add: "\u{200b}").file == "1\n\u{200b}/\n"
  expect revised("1\n\u{2060}/S", remove: "\u{2060}s").file == "1\n\u{2060}/\n"
}

test "the counts leave out what was already so" {
  revision = revised("1\nlock/DS", add: "lock key keys", remove: "locked Locks")
  expect revision is Revision { word_count: 4, stem_count: 2, added_count: 2, removed_count: 1, .. }
  expect revision.not_found is ["Locks"]
}

test "a word can't be both added and removed" {
  expect revised("0", add: "a b", remove: "b c") fails Contradiction { words: ["b"] }
}

test "the check rejects an extra word, a missing one, another case and a broken file" {
  approved = Lexicon.of(english(), entries_of("lock locks unlock"))
  expect is_exact(english(), "2\nlock/S\nunlock\n", approved)
  wrong = each("1\nlock/SU\n", "1\nlock/S\n", "2\nlock/S\nUnlock\n", "lock/S\nunlock\n")
  expect not is_exact(english(), wrong, approved)
}

test "the check rejects a mark that's lost, gained or spread to a relative" {
  approved = Lexicon.of(marked_english(), entries_of("pod/K pods key/F"))
  expect is_exact(marked_english(), "3\nkey/F\npod/K\npods\n", approved)
  wrong = each("2\npod/K\npods\n", "3\nkey/F\npod/K!\npods\n", "2\nkey/F\npod/SK\n")
  expect not is_exact(marked_english(), wrong, approved)
}

test "adding leaves a word's marks alone, and a new word has none" {
  expect revised("1\npod/K", add: "pod pods").file == "2\npod/K\npods\n"
}

test "removing takes a word's marks away, but not its relatives', and a forbidden word stays" {
  revision = revised("2\ndamn/!DS\nkey/F", remove: "damn key")
  expect revision.file == "3\ndamned/!\ndamns/!\nkey/F\n" and revision.not_found is ["key"]
  expect revision is Revision { word_count: 2, stem_count: 3, removed_count: 1, .. }
}

test "a forbidden word can only be added once it's unmarked" {
  message = "can't add keys, as it's forbidden. Use --unmark to allow it again"
  expect revised("1\nkey/FS", add: "keys") fails Refusal { message }
  expect revised("1\nkey/FS", nosuggest: "keys", unmark: "key") fails Refusal { message }
  expect revised("1\nkey/FS", add: "keys", unmark: "keys").file == "2\nkey/F\nkeys\n"
}

test "a mark is given beside those that a word has, and adds the word" {
  revision = revised("1\ndamn/S!", keepcase: "damn pod", nosuggest: "pod")
  expect revision.file == "3\ndamn/K!\ndamns/!\npod/K!\n" and revision.added_count == 1
}

test "forbidding removes a word and its marks, and needs no warning if it wasn't there" {
  revision = revised("1\npod/SK", remove: each("", "key pods"), forbid: "pods key")
  expect revision.file == "3\nkey/F\npod/K\npods/F\n" and revision.not_found.is_empty()
  expect revision is Revision { word_count: 1, added_count: 0, removed_count: 1, .. }
}

test "unmarking comes first, and leaves a forbidden word absent" {
  revision =
    revised("3\ncache/S\ncaches/F\npod/K!", nosuggest: "pod", unmark: "caches cache pod key")
  expect revision.file == "2\ncache\npod/!\n" and revision.not_marked is ["cache", "key"]
  expect revision is Revision { word_count: 2, added_count: 0, removed_count: 0, .. }
  expect revised("1\nkey/F", forbid: "key", unmark: "key").file == "1\nkey/F\n"
}

test "marking counts as adding or removing, so it can contradict" {
  expect revised("0", remove: "a", keepcase: "a") fails Contradiction { words: ["a"] }
  expect revised("0", nosuggest: "a", forbid: "a") fails Contradiction { words: ["a"] }
  expect revised("0", add: "a", forbid: "a", unmark: "a") fails Contradiction { words: ["a"] }
}

test "a mark isn't given if it can't be written" {
  shared = rules_of("FORBIDDENWORD F\nWARN F")
  expect revised("0", forbid: "key", affixes: each(english(), shared)) fails Refusal {
    message: "can't mark key, as the rules have no FORBIDDENWORD line with a flag of its own",
  }

  expect revised("0", keepcase: "C:\\") fails Refusal {
    message: "can't mark C:\\, as a word that ends with a backslash can't carry a flag",
  }
}

test "a word that can't carry a flag doesn't lose its mark along with its stem" {
  affixes = rules_of("KEEPCASE K\nSFX X Y 1\nSFX X 0 \\ .")
  expect revised("1\ndir/XK", remove: "dir", affixes: affixes) fails Refusal { .. }
  expect revised("1\ndir/XK", remove: "dir", unmark: "dir\\", affixes: affixes).file == "1\ndir\\\n"
}

test "a compound line is kept as it is, and its stem doesn't join a family" {
  revision = revised("3\n1/n1n\n1th/tc\n2s/p", add: "1 1s 2", unmark: "1th")
  expect revision.file == "5\n1/n1n\n1s\n1th/tc\n2\n2s/p\n" and revision.not_marked is ["1th"]
  expect revision is Revision { word_count: 4, stem_count: 5, added_count: 2, .. }
}

test "a compound line's stem can't be removed or marked, or added if it isn't accepted" {
  (file, stem) = ("2\n1/n1\n1th/tc", each("1", "1th"))
  message = "can't remove or mark {stem}, as it has compound flags"
  expect revised(file, remove: stem) fails Refusal { message }
  expect revised(file, keepcase: stem) fails Refusal { message }
  expect revised(file, nosuggest: stem) fails Refusal { message }
  expect revised(file, forbid: stem, unmark: stem) fails Refusal { message }
  expect revised(file, add: "1th", unmark: "1th") fails Refusal {
    message: "can't add 1th, as it's only allowed in compounds",
  }
}

test "a sync keeps the marks of the words that it adds, and takes out the other words" {
  revision = revised("3\ndamn/!S\nlock/SU\npod/K", add: "damns key lock unlock", is_sync: true)
  expect revision.file == "3\ndamns/!\nkey\nlock/U\n" and revision.not_found.is_empty()
  expect revision is Revision { word_count: 4, added_count: 1, removed_count: 4, .. }
}

test "a sync counts a word once, even if it's removed or forbidden by name too" {
  revision =
    revised("1\nlock/DS", add: "lock", remove: "locks key", forbid: "locked", is_sync: true)
  expect revision.file == "2\nlock\nlocked/F\n" and revision.not_found is ["key"]
  expect revision.removed_count == 2
}

test "a sync leaves a forbidden word forbidden until it's unmarked" {
  file = "2\nkey/F\npod"
  expect revised(file, add: "pod", is_sync: true)
    is Revision { file: "2\nkey/F\npod\n", removed_count: 0, .. }

  expect revised(file, add: "key", is_sync: true) fails Refusal { .. }
  expect revised(file, add: "pod", unmark: "key", is_sync: true).file == "1\npod\n"
  expect revised(file, add: "key", unmark: "key", is_sync: true).file == "1\nkey\n"
}

test "a sync keeps compound lines, so it has to add their accepted stems" {
  file = "3\n1/n1\n1th/tc\npod"
  expect revised(file, add: "1", is_sync: true).file == "2\n1/n1\n1th/tc\n"
  expect revised(file, add: "1 1th", is_sync: true) fails Refusal { .. }
  expect revised(file, add: "pod", is_sync: true) fails Refusal {
    message: "can't remove 1, as it has compound flags. Put it on a list for --sync",
  }
}

// Reads the new file with the model's reader, and not with the program's.
fn expect_exact(job: Job) {
  (language, plan) = (job.language, job.plan())
  affixes = rules_of(language.file())
  existing = stem_file.parse(affixes, plan.dictionary.bytes)
  revision = revise(affixes, existing, Request { add: plan.add, remove: plan.remove })
  lines = language.read(revision.file)
  expect language.words_of(lines) == plan.approved
  expect revision.word_count == plan.approved.size and revision.stem_count == lines.size
}

test "a second reader finds just the approved words, whatever the stems and flags hold" (job: Job) {
  expect_exact(job)
}

test "every stem of up to three awkward characters is packed exactly, in every style of flag" {
  suffix = ModelRule {
    flag: :a,
    is_prefix: false,
    combines: true,
    strip: :empty,
    add: :a,
    pattern: :anything,
  }

  rules: List<ModelRule> = [
    suffix,
    ModelRule { ..suffix, flag: :b, is_prefix: true },
    ModelRule { ..suffix, flag: :c, add: :e },
    ModelRule { ..suffix, flag: :d, strip: :e, add: :empty },
  ]
  language = Language { rules, full_strip: false, spelling: each(Spelling.all) }
  var stems: List<List<Glyph>> = [[]]
  for _ in 0..3 {
    stems = stems.flat_map(glyphs => Glyph.all.map(glyph => glyphs + [glyph]))
    for glyphs in stems {
      families: List<Family> = [Family { glyphs, flags: [:a, :b, :c, :d] }]
      expect_exact(Job { language, existing: [], added: families, gaps: [] })
      expect_exact(Job { language, existing: families, added: [], gaps: [1] })
    }
  }
}
