// What can be a word, and the plain list that has one on each line.
import ./lines

// Says why the text can't be a word or a part of one, or returns none if it can. A checker splits
// its input at spaces, so it would never accept a word that had one.
pub fn refusal(text: Str) -> Text? {
  for letter in text.chars {
    if letter.is_space() { return "a word can't contain a space or a tab" }
    if letter.is_unsafe_to_print() or letter == '\u{feff}' {
      return "a word can't contain the invisible character U+{Int(letter).hex(4).upper_ascii()}"
    }
  }

  none
}

// There are no comments, since `#include` is a word.
pub fn parse_list(file: [u8]) -> Set<Text> {
  claim if succeeds {
    every word: Text { result.has(word) == lines.content_of(file).has(word.bytes) }
  }

  var words = Set<Text>()
  for line in lines.read(file) {
    if refusal(line.text) is some(reason) { fail line.mistake(reason) }
    words.add(line.text)
  }

  words
}

// Sorts by code point, so that the order is the same everywhere.
pub fn format_list(words: Set<Text>) -> Text {
  var file = ""
  for word in words.keys().sorted() { file.add("{word}\n") }
  file
}

test "a list keeps each word once, just as it's spelled" {
  words = parse_list("api\nTCP/IP\n\n#include\nAPI\n api \ncafé".bytes)
  expect format_list(words) == "#include\nAPI\nTCP/IP\napi\ncafé\n"
}

test "a phrase or an invisible character is refused" {
  bad = each("pull request", "a\u{a0}b", "a\u{1b}", "\u{feff}a", "a\rb")
  expect parse_list("fine\n{bad}\n".bytes) fails lines.Mistake { line_number: 2, .. }
}
