import ./samples { rules_of }

fn reasons(rules: Str, word: Str) -> Text {
  message = rules_of(rules).checker.refusal(word) else return "none"
  message.trim_prefix("the checker won't match \"{word}\": ")
}

test "FROM is taken literally, anywhere in the word" {
  rules = "ICONV 3\nICONV ae e\nICONV _x y\nICONV . !"
  expect reasons(rules, each("ae", "aeon", "daemon", "algae"))
    == "ICONV changes ae to e before it looks"
  expect reasons(rules, "a_x") == "ICONV changes _x to y before it looks"
  expect reasons(rules, each("a", "ea", "AE", "x", "y!")) == "none"
}

test "a count, or a line that changes nothing, isn't a conversion" {
  expect reasons(each("ICONV 1", "ICONV 1 # quotes", "ICONV 1\nICONV 1 1"), "utf16") == "none"
  expect reasons("ICONV 2\nICONV 1 #\nICONV 1 1", "utf16") == "ICONV changes 1 to # before it looks"
  expect reasons("ICONV 1 l", "utf16") == "ICONV changes 1 to l before it looks"
}

test "a word that fails in several ways is told them all" {
  expect reasons("ICONV 1\nICONV ’ '", "do\u{ad}n’t")
    == "it has the invisible character U+00AD; ICONV changes ’ to ' before it looks; "
      + "it isn't ASCII, so add SET UTF-8 to the rules"
}
