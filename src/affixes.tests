import ./lines { Mistake }

fn mistake_in(file: Str) -> Text {
  _ = parse(file.bytes) catch Mistake(mistake) { return "{mistake.line_number}: {mistake.message}" }
  "none"
}

test "groups are read among comments and settings" {
  file = """
    # Plurals
    SET UTF-8
    TRY esia

    SFX S Y 2  # They combine.
    SFX S y ies [^aeiou]y is:plural
    SFX S 0 s
    PFX U N 1
    PFX U in 0 in
    """
  groups = parse(file.bytes).groups
  expect groups.keys().join(" ") == "S U"
  expect groups["S"]
      .map(rule => "{rule.line_number} {rule.strip}>{rule.add} {rule.condition.source}")
      .join(", ")
    == "6 y>ies [^aeiou]y, 7 >s ."
  expect groups["S"].all(rule => rule.side is :suffix and rule.combines and not rule.may_strip_all)
  expect groups["U"] is [Rule { side: :prefix, strip: "in", add: "", combines: false, .. }]
}

test "one flag can name several groups" {
  groups = parse("PFX A Y 1\nPFX A 0 re .\nSFX A N 1\nSFX A 0 s .".bytes).groups
  expect groups["A"]
    is [Rule { side: :prefix, combines: true, .. }, Rule { side: :suffix, combines: false, .. }]
}

test "FLAG sets the style, and FULLSTRIP holds wherever it stands" {
  affixes = parse("FLAG num\nSFX 012 Y 1\nSFX 12 go went .\nFULLSTRIP".bytes)
  expect affixes.style is :number and affixes.groups["12"][0].may_strip_all
}

test "a group has to have as many rules as it counts" {
  short = "SFX S Y 2\nSFX S 0 s .\n" + each("", "SFX D Y 1", "PFX S 0 s .", "TRY abc")
  expect mistake_in(short) == "1: this header counts 2, but the group has 1"
  expect mistake_in("SFX S Y 1\nSFX S 0 s .\nSFX S 0 es x").starts_with("3: expected a header")
  expect mistake_in("SFX S Y 18446744073709551615").starts_with("1: this header counts")
}

test "each other mistake is named, with its line" {
  (file, expected) = each(
    ("SFX S Y", "1: expected a header"),
    ("SFX S yes 1", "1: expected a header"),
    ("SFX S Y -1", "1: expected a header"),
    ("SFX Sa Y 1", "1: a flag has to be one ASCII character"),
    ("SFX \u{1} Y 1\nSFX \u{1} 0 s .", "1: a flag can't be a space or an invisible"),
    ("FLAG UTF-8\nSFX \u{a0} Y 1\nSFX \u{a0} 0 s .", "2: a flag can't be a space or an invisible"),
    ("FLAG long\nSFX S\u{7f} Y 1\nSFX S\u{7f} 0 s .", "2: a flag can't be a space or an invisible"),
    ("SFX S Y 1\nSFX S 0", "2: expected a rule"),
    ("SFX S Y 1\nSFX S 0 s [ab", "2: the condition has a bracket"),
    ("SFX S Y 1\nSFX S 0 s\u{a0} .", "2: a word can't contain a space"),
    ("SFX S Y 1\nSFX S 0 er/S .", "2: an affix with flags of its own"),
    ("SET ISO8859-1", "1: only SET UTF-8"),
    ("FLAG short", "1: expected FLAG long"),
    ("SFX S Y 1\nSFX S 0 s .\nFLAG long", "3: FLAG has to come before"),
  )
  expect mistake_in(file).starts_with(expected)
}

test "a setting that would change the words is refused" {
  setting = each("AF", "COMPLEXPREFIXES", "IGNORE")
  expect mistake_in("{setting} 1") == "1: {setting} isn't supported"
}

test "a group's flag can't have a second meaning" {
  expect mistake_in("SFX S Y 1\nSFX S 0 s .\nNEEDAFFIX S")
    == "3: NEEDAFFIX uses flag S, which also names a group of affixes"
  expect mistake_in("COMPOUNDRULE 1\nCOMPOUNDRULE n*mS\nSFX S Y 1\nSFX S 0 s .").starts_with("2:")
  expect mistake_in("FLAG long\nCOMPOUNDRULE 1\nCOMPOUNDRULE (aa)*(Sa)\nSFX Sa Y 1\nSFX Sa 0 s .")
    .starts_with("3:")
}

test "other flags may have other meanings, as they do in the usual English rules" {
  file = "NOSUGGEST !\nCOMPOUNDRULE 2\nCOMPOUNDRULE n*1t\nCOMPOUNDRULE n*mp\nSFX 2 Y 1\nSFX 2 0 s ."
  expect mistake_in(file) == "none"
}

fn roles_in(file: Str) -> Text {
  parse(file.bytes).roles.map((flag, role) => "{flag}={role}").join(" ")
}

test "each setting gives its flags a role, and the count of compound rules isn't a flag" {
  expect roles_in("KEEPCASE K # a note\nNOSUGGEST !\nFORBIDDENWORD F\nNEEDAFFIX N\n# WARN W")
    == "K=mark(keepcase) !=mark(nosuggest) F=mark(forbidden) N=unsupported"
  expect roles_in("ONLYINCOMPOUND c\nCOMPOUNDRULE 2\nCOMPOUNDRULE n*1t\nCOMPOUNDRULE n*m?")
    == "c=only_in_compounds n=compound 1=compound t=compound m=compound"
  expect roles_in("KEEPCASE 007\nFLAG num\nCOMPOUNDRULE 1\nCOMPOUNDRULE (1)*(20)")
    == "7=mark(keepcase) 1=compound 20=compound"
}

test "a mark is written with the first flag that means nothing else" {
  expect parse("KEEPCASE K\nKEEPCASE K\nKEEPCASE L".bytes).flag_for(:keepcase) == "K"
  expect parse("KEEPCASE K\nKEEPCASE L\nWARN K".bytes).flag_for(:keepcase) == "L"
}

test "rules with no usable flag for a mark are still read" {
  file = each(
    "NOSUGGEST K",
    "KEEPCASE",
    "KEEPCASE KL",
    "KEEPCASE é",
    "KEEPCASE \u{1}",
    "FLAG long\nKEEPCASE K",
    "KEEPCASE K\nNOSUGGEST K\nKEEPCASE K",
    "NEEDAFFIX K\nKEEPCASE K",
    "KEEPCASE K\nCOMPOUNDRULE 1\nCOMPOUNDRULE nK",
  )
  expect parse(file.bytes).flag_for(:keepcase) is none
}
