fn rule(side: Side, strip: Str, add: Str, condition: Str, may_strip_all: Bool = false) -> Rule {
  Rule {
    flag: "A",
    side,
    strip,
    add,
    condition: Condition.parse(condition) else panic("a bad condition"),
    combines: true,
    may_strip_all,
    line_number: 1,
  }
}

test "a suffix replaces the end of a word that meets its condition" {
  ies = rule(:suffix, "y", "ies", "[^aeiou]y")
  expect ies.apply("query") == "queries"
  expect ies.apply("deploy") is none
}

test "a prefix replaces the start" {
  expect rule(:prefix, "", "re", ".").apply("build") == "rebuild"
  expect rule(:prefix, "en", "de", "enc").apply("encode") == "decode"
  expect rule(:prefix, "en", "de", "enc").apply("enable") is none
}

test "what's stripped has to be there, whatever the condition says" {
  expect rule(:suffix, "e", "ing", ".").apply("build") is none
}

test "the stem's capitals are kept" {
  expect rule(:suffix, "", "s", ".").apply("API") == "APIs"
  expect rule(:prefix, "", "non", ".").apply("ASCII") == "nonASCII"
}

test "a whole word is stripped only by permission, and never to nothing" {
  expect rule(:suffix, "go", "went", ".").apply("go") is none
  expect rule(:suffix, "go", "went", ".", may_strip_all: true).apply("go") == "went"
  expect rule(:suffix, "go", "", ".", may_strip_all: true).apply("go") is none
}
