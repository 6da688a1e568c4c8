// Which words the checker can match. For some, it would never find their line in a dictionary.

// What the rules' SET lines say. One with more after it, as in `SET UTF-8 # note`, is `annotated`.
// It differs from a `plain` one on purpose. The checker reads UTF-8 with either, but `pack` takes
// only a plain one as a sign that a file with no rule is a rules file.
pub type SetLine = missing | annotated | plain

// `conversions` has the FROM and TO of each ICONV line. Some languages have thousands, so a word's
// pieces are looked up there, in each of the `sizes` that a FROM has.
pub type Checker {
  pub readonly set_line: SetLine,
  conversions: Map<List<u8>, Text>,
  sizes: Set<Size>,
}
  claim every from, _ in @conversions { @sizes.has(from.size) }

// These come along when a word is pasted. U+200C and U+200D don't count, as some languages spell
// with them.
table Invisible | text: Str  | code: Str {
  zero_width    | "\u{200b}" | "U+200B"
  word_joiner   | "\u{2060}" | "U+2060"
  soft_hyphen   | "\u{ad}"   | "U+00AD"
}

pub spec fn Checker.matches(self, word: [u8]) -> Bool {
  opaque
  (every character in Invisible.all { not word.contains(character.text) })
    and (@set_line is not :missing or every byte in word { byte < 128 })
    and every from, _ in @conversions { not word.contains(from) }
}

pub fn Checker.new(set_line: SetLine, take conversions: Map<List<u8>, Text>) -> Checker {
  Checker { set_line, sizes: Set.of(conversions.map((from, _) => from.size)), conversions }
}

// Gives each reason why the checker won't match the word, or returns none if it will.
pub fn Checker.refusal(self, word: Str) -> Text? {
  claim (result is none) == @matches(word)

  var reasons = List<Text>()
  for character in Invisible.all {
    if word.contains(character.text) {
      reasons.push("it has the invisible character {character.code}")
    }
  }

  if @conversion_in(word) is some(change) { reasons.push("ICONV changes {change} before it looks") }
  if @set_line is :missing and not word.bytes.is_ascii() {
    reasons.push("it isn't ASCII, so add SET UTF-8 to the rules")
  }

  if reasons.is_empty() { none } else { "the checker won't match \"{word}\": {reasons.join("; ")}" }
}

fn Checker.conversion_in(self, word: [u8]) -> Text? {
  claim (result is none) == every from, _ in @conversions { not word.contains(from) }

  for size in @sizes {
    invariant every from, _ in @conversions { _rest.has(from.size) or not word.contains(from) }

    for at in 0..word.size - size + 1 {
      invariant every from, _ in @conversions {
        if from.size == size {
          every start in 0..at { not appears_at(word, from, start) }
        }
      }

      from = word[at..at + size]
      if @conversions.get(from) is some(to) { return "{from.utf8_lossy()} to {to}" }
    }
  }

  none
}
