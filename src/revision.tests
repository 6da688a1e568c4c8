import ./samples { english, word_set }

fn revised(existing: Str, add: Str = "", remove: Str = "") -> Revision {
  entries = stem_file.parse(english(), existing.bytes)
  revise(english(), entries, Request { add: word_set(add), remove: word_set(remove) })
}

test "added words join their families" {
  expect revised("1\nlock/S", add: "locked locks API").file == "2\nAPI\nlock/DS\n"
}

test "adding a prefixed word doesn't add its plural" {
  expect revised("1\nlock/S", add: "unlock").file == "2\nlock/S\nunlock\n"
}

test "removing a form, a combination or the stem itself leaves the relatives" {
  expect revised("1\nlock/DSU", remove: "locks").file == "2\nlock/D\nunlock/DS\n"
  expect revised("1\nlock/DSU", remove: "unlocks").file == "2\nlock/DS\nunlock/D\n"
  expect revised("1\nlock/DSU", remove: "lock").file == "3\nlocked\nlocks\nunlock/DS\n"
}

test "a word that two stems form is removed from both" {
  expect revised("2\ncach/D\ncache/DS", remove: "cached").file == "2\ncach\ncache/S\n"
}

test "only the spelling that's named is removed" {
  expect revised("2\nGo\ngo", remove: "go GO").file == "1\nGo\n"
}

test "a word that looks blank is kept" {
  expect revised("0", add: "\u{200b}").file == "1\n\u{200b}/\n"
  expect revised("1\n\u{2060}/S", remove: "\u{2060}s").file == "1\n\u{2060}/\n"
}

test "the counts leave out what was already so" {
  revision = revised("1\nlock/DS", add: "lock key keys", remove: "locked Locks")
  expect revision is Revision { word_count: 4, stem_count: 2, added_count: 2, removed_count: 1, .. }
  expect revision.not_found is ["Locks"]
}

test "a word can't be both added and removed" {
  expect revised("0", add: "a b", remove: "b c") fails Contradiction { words: ["b"] }
}

test "the check rejects an extra word, a missing one, another case and a broken file" {
  approved = word_set("lock locks unlock")
  expect is_exact(english(), "2\nlock/S\nunlock\n", approved)
  wrong = each("1\nlock/SU\n", "1\nlock/S\n", "2\nlock/S\nUnlock\n", "lock/S\nunlock\n")
  expect not is_exact(english(), wrong, approved)
}
