// Which words the checker can match. For some, it would never find their line in a dictionary.
import ./lines
import ./meaning { can_match, is_conversion, settings_in }

// `conversions` has the FROM and TO of each ICONV line. Some languages have thousands, so a word's
// pieces are looked up there, in each of the `sizes` that a FROM has.
pub type Checker { reads_utf8: Bool, conversions: Map<List<u8>, Text>, sizes: Set<Size> }
  claim every from, _ in @conversions { @sizes.has(from.size) }

// These come along when a word is pasted. U+200C and U+200D don't count, as some languages spell
// with them.
table Invisible | text: Str  | code: Str {
  zero_width    | "\u{200b}" | "U+200B"
  word_joiner   | "\u{2060}" | "U+2060"
  soft_hyphen   | "\u{ad}"   | "U+00AD"
}

pub spec fn Checker.matches(self, word: [u8]) -> Bool {
  opaque
  (every mark in Invisible.all { not word.contains(mark.text) })
    and (@reads_utf8 or every byte in word { byte < 128 })
    and every from, _ in @conversions { not word.contains(from) }
}

pub fn parse(rules_file: [u8]) -> Checker {
  claim if succeeds {
    every word: Text { result.matches(word) == can_match(rules_file, word) }
  }

  spec stated = settings_in(rules_file, "ICONV")
  var conversions = Map<List<u8>, Text>()
  for position, line in settings(rules_file, "ICONV") {
    invariant every i in 0..position {
      if is_conversion(i, stated[i]) { conversions.has(stated[i].word_list()[1]) }
    }

    invariant every from, _ in conversions {
      any i in 0..position {
        is_conversion(i, stated[i]) and stated[i].word_list()[1] == from
      }
    }

    [_, from, to, ..] = line.words().list() else continue
    is_count = position == 0 and from.bytes.all(byte => byte.is_digit()) and to.starts_with("#")
    if from != to and not is_count { conversions[from.bytes] = to }
  }

  Checker {
    reads_utf8: not settings(rules_file, "SET").is_empty(),
    sizes: Set.of(conversions.map((from, _) => from.size)),
    conversions,
  }
}

fn settings(rules_file: [u8], keyword: Str) -> List<Str> {
  claim if succeeds {
    result.map(line => line.bytes) == settings_in(rules_file, keyword)
  }

  var found = List<Str>()
  for done, line in lines.read(rules_file) {
    invariant found.map(kept => kept.bytes)
      == lines.content_of(rules_file)[..done].filter(kept => meaning.begins_with(kept, keyword))

    if line.text.words().first() == keyword { found.push(line.text) }
  }

  found
}

// Gives each reason why the checker won't match the word, or returns none if it will.
pub fn Checker.refusal(self, word: Str) -> Text? {
  claim (result is none) == @matches(word)

  var reasons = List<Text>()
  for mark in Invisible.all {
    if word.contains(mark.text) { reasons.push("it has the invisible character {mark.code}") }
  }

  if @conversion_in(word) is some(change) { reasons.push("ICONV changes {change} before it looks") }
  if not (@reads_utf8 or word.bytes.is_ascii()) {
    reasons.push("it isn't ASCII, so add SET UTF-8 to the rules")
  }

  if reasons.is_empty() { none } else { "the checker won't match \"{word}\": {reasons.join("; ")}" }
}

fn Checker.conversion_in(self, word: [u8]) -> Text? {
  claim (result is none) == every from, _ in @conversions { not word.contains(from) }

  for size in @sizes {
    invariant every from, _ in @conversions { _rest.has(from.size) or not word.contains(from) }

    for at in 0..word.size - size + 1 {
      invariant every from, _ in @conversions {
        if from.size == size {
          every start in 0..at { not appears_at(word, from, start) }
        }
      }

      from = word[at..at + size]
      if @conversions.get(from) is some(to) { return "{from.utf8_lossy()} to {to}" }
    }
  }

  none
}
