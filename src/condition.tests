fn condition(source: Str) -> Condition { Condition.parse(source) else panic("a bad condition") }

test "a condition matches one end of a word" {
  consonant_y = condition("[^aeiou]y")
  expect consonant_y.matches_end("query") and not consonant_y.matches_end("deploy")
  expect consonant_y.matches_start("type") and not consonant_y.matches_start("query")
  expect condition("[sx]").matches_end("index") and not condition("[sx]").matches_end("sync")
}

test "a word that's shorter than the condition doesn't match" {
  expect condition("..").matches_end("go") and not condition("...").matches_end("go")
  expect not condition("[^a]y").matches_end("y") and not condition("y[^a]").matches_start("y")
}

test "a slot is one character, however many bytes it has" {
  expect condition("f[éè]").matches_end("café") and not condition("..").matches_start("é")
}

test "letters match in their own case only" { expect not condition("y").matches_end("QUERY") }

test "a dash or a dot in brackets stands for itself" {
  expect condition("[a-c]").matches_end("-") and not condition("[a-c]").matches_end("b")
  expect not condition("[.]").matches_end("b")
}

test "brackets have to pair up and hold something" {
  expect Condition.parse(each("[ab", "ab]", "[]", "[^]", "[a[b]")) is none
}
