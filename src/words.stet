// What can be a word, and the plain list that has one on each line.
import ./checker { Checker }
import ./lines
import ./meaning

part proofs/words

spec fn is_allowed(code: Int) -> Bool {
  0 <= code < 0x11_0000
    and Char.of(u32(code)) is some(letter)
    and not (letter.is_space() or letter.is_unsafe_to_print() or code == 0xfeff)
}

// Says whether the text has no space, control character, direction mark or byte order mark.
pub spec fn is_clean(text: [u8]) -> Bool {
  every code in utf8_chars(text) { is_allowed(code) }
}

pub spec fn is_word(text: [u8]) -> Bool { text.size > 0 and is_clean(text) }

// Says why the text can't be a word or a part of one, or returns none if it can. A checker splits
// its input at spaces, so it would never accept a word that had one.
pub fn refusal(text: Str) -> Text? {
  claim (result is none) == is_clean(text)

  for letter in text.chars {
    if letter.is_space() { return "a word can't contain a space or a tab" }
    if letter.is_unsafe_to_print() or letter == '\u{feff}' {
      return "a word can't contain the invisible character U+{Int(letter).hex(4).upper_ascii()}"
    }
  }

  none
}

pub spec fn suits(checker: read Checker?, word: [u8]) -> Bool {
  if checker is some(given) { given.matches(word) }
}

// There are no comments, since `#include` is a word. If a checker is given, it has to match every
// word.
pub fn parse_list(file: [u8], checker: read Checker? = none) -> Set<Text> {
  claim succeeds
    == (is_utf8(file)
      and not meaning.counts_itself(file)
      and every line in lines.content_of(file) { is_clean(line) and suits(checker, line) })
  claim if succeeds {
    every word in result { is_word(word) }
  }

  claim if succeeds {
    every word: Text { result.has(word) == lines.content_of(file).has(word.bytes) }
  }

  content = lines.read(file)
  if content.first() is some(first) and first.text.bytes.parse_digits(10) == content.size - 1 {
    fail first.mistake("this looks like a dictionary. Use `expand` to make a list of its words")
  }

  var words = Set<Text>()
  for line in content {
    if refusal(line.text) is some(reason) { fail line.mistake(reason) }
    if checker?.refusal(line.text) is some(reason) { fail line.mistake(reason) }
    words.add(line.text)
  }

  words
}

// A last word with no newline after it is the only sign that a list was cut short. The cut may even
// be inside a character.
pub fn check_ending(file: [u8]) {
  claim succeeds == meaning.ends_its_words(file)

  start = if file.find_last('\n') is some(newline) { newline + 1 } else { 0 }
  if file[start..].utf8() is some(rest) and rest.is_blank() { return }
  fail lines.Mistake {
    line_number: file.count(byte => byte == '\n') + 1,
    message: "the last word has no newline after it. Check that the list is whole, and add a newline",
  }
}

pub spec fn one_per_line(words: [Text]) -> [u8] { words.flat_map(word => word.bytes + "\n") }

// Sorts by code point, so that the order is the same everywhere.
pub fn format_list(words: Set<Text>) -> Text {
  claim any listed: List<Text> {
    result == one_per_line(listed)
      and listed.all_distinct(word => word)
      and every word: Text { listed.has(word) == words.has(word) }
  }

  listed = words.keys().sorted()
  var file = ""
  for done, word in listed {
    invariant file == one_per_line(listed[..done])

    file.add("{word}\n")
  }

  file
}

test "a list keeps each word once, just as it's spelled" {
  words = parse_list("api\nTCP/IP\n\n#include\nAPI\n api \ncafé".bytes)
  expect format_list(words) == "#include\nAPI\nTCP/IP\napi\ncafé\n"
}

test "a phrase or an invisible character is refused" {
  bad = each("pull request", "a\u{a0}b", "a\u{1b}", "\u{feff}a", "a\rb")
  expect parse_list("fine\n{bad}\n".bytes) fails lines.Mistake { line_number: 2, .. }
}
