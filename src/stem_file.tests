import ./samples { english, rules_of }

test "stems and flags are read, whatever the count says" {
  expect parse(english(), "9\r\nlock/DS\n\n404\nAPI/\n".bytes) == [
    Entry { stem: "lock", flags: ["D", "S"] },
    Entry { stem: "404", flags: [] },
    Entry { stem: "API", flags: [] },
  ]
  expect parse(english(), "0\n".bytes).is_empty()
}

test "a slash is part of the stem if it's escaped or comes first" {
  expect parse(english(), "2\nI\\/O/S\n/usr".bytes)
    == [Entry { stem: "I/O", flags: ["S"] }, Entry { stem: "/usr", flags: [] }]
}

test "flags are read and written in the style of the rules" {
  affixes = rules_of("FLAG num\nSFX 1 Y 1\nSFX 1 0 s .\nSFX 20 Y 1\nSFX 20 0 ed .")
  expect format(affixes, parse(affixes, "5\nlock/01,20".bytes)) == "1\nlock/1,20\n"
}

fn mistake_in(file: Str, affixes: Affixes = english()) -> Text {
  _ = parse(affixes, file.bytes) catch Mistake(mistake) {
    return "{mistake.line_number}: {mistake.message}"
  }

  "none"
}

test "each mistake is named, with its line" {
  expect mistake_in(each("lock/S", "")) == "1: a dictionary has to begin with its number of stems"
  expect mistake_in("1\nlock/SZ") == "2: flag Z doesn't name a group of prefixes or suffixes"
  expect mistake_in("1\nlock/é") == "2: each flag has to be one ASCII character"
  expect mistake_in("1\n\nlock/S po:verb") == "3: a word can't contain a space or a tab"
}

test "a line may have marks, but no flag of another kind or of two settings" {
  affixes =
    rules_of("KEEPCASE K\nNEEDAFFIX N\nNOSUGGEST !\nFORBIDDENWORD !\nSFX S Y 1\nSFX S 0 s .")
  expect parse(affixes, "1\npod/KS".bytes) == [Entry { stem: "pod", flags: ["K", "S"] }]
  expect mistake_in("1\npod/KN", affixes)
    == "2: flag N doesn't name a group of prefixes or suffixes"
  expect mistake_in("1\npod/S!", affixes) == "2: flag ! is declared by more than one setting"
}

table Awkward | text: Str {
  slash       | "/"
  backslash   | "\\"
  hash        | "#"
  digit       | "1"
  flag        | "S"
  accent      | "é"
}

test "what's written reads back the same" (first: Awkward, rest: List<Awkward>, is_flagged: Bool) {
  stem = first.text + rest.map(part => part.text).join("")
  entry = Entry { stem, flags: if is_flagged and can_have_flags(stem) { ["S", "D"] } else { [] } }
  expect parse(english(), format(english(), [entry]).bytes) == [entry]
}
