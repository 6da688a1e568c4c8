import ./samples { english, marked_english, rules_of }

test "stems and flags are read, whatever the count says" {
  expect parse(english(), "9\r\nlock/DS\n\n404\nAPI/\n".bytes) == [
    Entry { stem: "lock", flags: ["D", "S"] },
    Entry { stem: "404", flags: [] },
    Entry { stem: "API", flags: [] },
  ]
  expect parse(english(), "0\n".bytes).is_empty()
}

test "a slash is part of the stem if it's escaped or comes first" {
  expect parse(english(), "2\nI\\/O/S\n/usr".bytes)
    == [Entry { stem: "I/O", flags: ["S"] }, Entry { stem: "/usr", flags: [] }]
}

test "flags are read and written in the style of the rules" {
  affixes = rules_of("FLAG num\nSFX 1 Y 1\nSFX 1 0 s .\nSFX 20 Y 1\nSFX 20 0 ed .")
  expect format(affixes, parse(affixes, "5\nlock/01,20".bytes)) == "1\nlock/1,20\n"
}

fn mistake_in(file: Str, affixes: Affixes = english()) -> Text {
  _ = parse(affixes, file.bytes) catch Mistake(mistake) {
    return "{mistake.line_number}: {mistake.message}"
  }

  "none"
}

test "each mistake is named, with its line" {
  expect mistake_in(each("lock/S", "")) == "1: a dictionary has to begin with its number of stems"
  expect mistake_in("1\nlock/SZ") == "2: flag Z doesn't name a group of prefixes or suffixes"
  expect mistake_in("1\nlock/é") == "2: each flag has to be one ASCII character"
  expect mistake_in("1\n\nlock/S po:verb") == "3: a word can't contain a space or a tab"
}

test "a line may have marks, but no flag of another kind or of two settings" {
  affixes =
    rules_of("KEEPCASE K\nNEEDAFFIX N\nNOSUGGEST !\nFORBIDDENWORD !\nSFX S Y 1\nSFX S 0 s .")
  expect parse(affixes, "1\npod/KS".bytes) == [Entry { stem: "pod", flags: ["K", "S"] }]
  expect mistake_in("1\npod/KN", affixes)
    == "2: flag N doesn't name a group of prefixes or suffixes"
  expect mistake_in("1\npod/S!", affixes) == "2: flag ! is declared by more than one setting"
}

test "compound flags can't stand beside others" {
  expect mistake_in("1\n1/{each("nS", "Kn", "cF")}", marked_english())
    == "2: a stem with compound flags can't have others"
  expect mistake_in("1\n1/n2", marked_english()).starts_with("2: flag 2 doesn't name")
  expect mistake_in("1\n1/n", rules_of("COMPOUNDRULE 1\nCOMPOUNDRULE nn\nONLYINCOMPOUND n"))
    == "2: flag n is declared by more than one setting"
}

test "no other line may form a compound line's stem" {
  other = each("1/S", "1/SF", "1s", "1s/F", "1s/m", "1s/tc")
  expect mistake_in("2\n{other}\n\n1s/tc", marked_english())
    == "2: this line forms 1s, which has compound flags on line 4"
  expect mistake_in("2\n1s/n\n{other}", marked_english()).contains("this line forms 1s")
}

table Awkward | text: Str {
  slash       | "/"
  backslash   | "\\"
  hash        | "#"
  digit       | "1"
  flag        | "S"
  accent      | "é"
}

test "what's written reads back the same" (first: Awkward, rest: List<Awkward>, is_flagged: Bool) {
  stem = first.text + rest.map(part => part.text).join("")
  entry = Entry { stem, flags: if is_flagged and can_have_flags(stem) { ["S", "D"] } else { [] } }
  expect parse(english(), format(english(), [entry]).bytes) == [entry]
}
