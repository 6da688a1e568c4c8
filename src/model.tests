// A slow spelling checker for a language of two letters. It calls none of the program's code, and
// works backward as Hunspell does: it takes affixes off a word, and looks for the stem.

pub table Piece | text: Str {
  empty         | ""
  a             | "a"
  e             | "é"
  ae            | "aé"
  aa            | "aa"
}

// `fits` lists all the endings, or beginnings, that the condition matches.
pub table Pattern | text: Str | fits: Str {
  anything        | "."       | "a é"
  a               | "a"       | "a"
  not_a           | "[^a]"    | "é"
  two             | "[aé]é"   | "aé éé"
}

pub type Letter = a | b | c | d

pub data ModelRule {
  flag: Letter,
  is_prefix: Bool,
  combines: Bool,
  strip: Piece,
  add: Piece,
  pattern: Pattern,
}

pub data ModelEntry { head: Piece, ends_in_a: Bool, flags: List<Letter> }
pub data Language { rules: List<ModelRule>, full_strip: Bool } where rules.size <= 10

pub fn ModelEntry.stem(self) -> Text {
  @head.text + if @ends_in_a { "a" } else { "é" }
}

pub fn ModelEntry.flag_names(self) -> List<Text> { @flags.map(flag => "{flag.name}") }

fn field(piece: Piece) -> Str {
  if piece is :empty { "0" } else { piece.text }
}

pub fn Language.file(self) -> Text {
  var file = if @full_strip { "SET UTF-8\nFULLSTRIP\n" } else { "SET UTF-8\n" }
  for rule in @rules {
    start = "{if rule.is_prefix { "PFX" } else { "SFX" }} {rule.flag.name}"
    file.add("{start} {if rule.combines { "Y" } else { "N" }} 1\n")
    file.add("{start} {field(rule.strip)} {field(rule.add)} {rule.pattern.text}\n")
  }

  file
}

// Returns the word that the rule would have made this one from.
fn Language.undo(self, rule: ModelRule, word: Str) -> Text? {
  rest = try if rule.is_prefix {
    word.strip_prefix(rule.add.text)
  } else {
    word.strip_suffix(rule.add.text)
  }

  if rest.is_empty() and not @full_strip { return none }
  base = if rule.is_prefix { rule.strip.text + rest } else { rest + rule.strip.text }
  fits = rule.pattern.fits.words()
    .any(end => if rule.is_prefix { base.starts_with(end) } else { base.ends_with(end) })
  if fits { base } else { none }
}

// Counts the ways in which a stem with these flags forms the word.
pub fn Language.ways(self, stem: Str, flags: [Text], word: Str) -> Int {
  rules = @rules.filter(rule => flags.any(flag => flag == rule.flag.name))
  var ways = if word == stem { 1 } else { 0 }
  for outer in rules {
    base = @undo(outer, word) else continue
    if base == stem { ways += 1 }
    if outer.is_prefix and outer.combines {
      ways += rules.count(
        inner => not inner.is_prefix and inner.combines and @undo(inner, base) == stem
      )
    }
  }

  ways
}

// Every word of the language up to this length.
pub fn words_up_to(length: Int) -> List<Text> {
  if length == 0 { return [] }
  var words: List<Text> = ["a", "é"]
  for shorter in words_up_to(length - 1) { words.append([shorter + "a", shorter + "é"]) }
  words
}

// A stem has at most three letters, and each affix adds at most two.
pub fn Language.accepted(self, entries: [ModelEntry]) -> Set<Text> {
  var accepted = Set<Text>()
  for entry in entries {
    (stem, flags) = (entry.stem(), entry.flag_names())
    accepted.extend(words_up_to(7).filter(word => @ways(stem, flags, word) > 0))
  }

  accepted
}
