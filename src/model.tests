// A slow spelling checker for a language whose affixes have two letters. It calls none of the
// program's code, and works backward as Hunspell does: it takes affixes off a word, and looks for
// the stem.

pub table Piece | text: Str {
  empty         | ""
  a             | "a"
  e             | "é"
  ae            | "aé"
  aa            | "aa"
}

// `fits` lists all the endings, or beginnings, that the condition matches.
pub table Pattern | text: Str | fits: Str {
  anything        | "."       | "a é / \\ # 1 \u{200b} \u{200c}"
  a               | "a"       | "a"
  not_a           | "[^a]"    | "é / \\ # 1 \u{200b} \u{200c}"
  two             | "[aé]é"   | "aé éé"
}

pub type Letter = a | b | c | d

// How the four flags are spelled. Many of them hold characters that mean something else in a line.
pub table Spelling | setting: Str   | separator: Str | names: Str {
  letters          | ""             | ""             | "a b c d"
  symbols          | ""             | ""             | "/ \\ # 1"
  unicode          | "FLAG UTF-8\n" | ""             | "é / \u{200b} 🚩"
  long             | "FLAG long\n"  | ""             | "ab ba \\/ //"
  number           | "FLAG num\n"   | ","            | "1 11 2 65000"
}

pub data ModelRule {
  flag: Letter,
  is_prefix: Bool,
  combines: Bool,
  strip: Piece,
  add: Piece,
  pattern: Pattern,
}

pub data ModelEntry { head: Piece, ends_in_a: Bool, flags: List<Letter> }

pub data Language { rules: List<ModelRule>, full_strip: Bool, spelling: Spelling }
  where rules.size <= 10

pub fn ModelEntry.stem(self) -> Text {
  @head.text + if @ends_in_a { "a" } else { "é" }
}

pub fn Language.name(self, flag: Letter) -> Text { @spelling.names.words().list()[Int(flag)] }

pub fn Language.names(self, flags: [Letter]) -> List<Text> { flags.map(flag => @name(flag)) }

fn field(piece: Piece) -> Str {
  if piece is :empty { "0" } else { piece.text }
}

pub fn Language.file(self) -> Text {
  var file = if @full_strip { "SET UTF-8\nFULLSTRIP\n" } else { "SET UTF-8\n" }
  file.add(@spelling.setting)
  for rule in @rules {
    start = "{if rule.is_prefix { "PFX" } else { "SFX" }} {@name(rule.flag)}"
    file.add("{start} {if rule.combines { "Y" } else { "N" }} 1\n")
    file.add("{start} {field(rule.strip)} {field(rule.add)} {rule.pattern.text}\n")
  }

  file
}

// Returns the word that the rule would have made this one from.
pub fn Language.undo(self, rule: ModelRule, word: Str) -> Text? {
  rest = try if rule.is_prefix {
    word.strip_prefix(rule.add.text)
  } else {
    word.strip_suffix(rule.add.text)
  }

  if rest.is_empty() and not @full_strip { return none }
  base = if rule.is_prefix { rule.strip.text + rest } else { rest + rule.strip.text }
  fits = rule.pattern.fits.words()
    .any(end => if rule.is_prefix { base.starts_with(end) } else { base.ends_with(end) })
  if fits { base } else { none }
}

// Counts the ways in which a stem with these flags forms the word.
pub fn Language.ways(self, stem: Str, flags: [Text], word: Str) -> Int {
  rules = @rules.filter(rule => flags.has(@name(rule.flag)))
  var ways = if word == stem { 1 } else { 0 }
  for outer in rules {
    base = @undo(outer, word) else continue
    if base == stem { ways += 1 }
    if outer.is_prefix and outer.combines {
      ways += rules.count(
        inner => not inner.is_prefix and inner.combines and @undo(inner, base) == stem
      )
    }
  }

  ways
}

// Every word of the language up to this length.
pub fn words_up_to(length: Int) -> List<Text> {
  if length == 0 { return [] }
  var words: List<Text> = ["a", "é"]
  for shorter in words_up_to(length - 1) { words.append([shorter + "a", shorter + "é"]) }
  words
}

// A stem has at most three letters, and each affix adds at most two.
pub fn Language.accepted(self, entries: [ModelEntry]) -> Set<Text> {
  var accepted = Set<Text>()
  for entry in entries {
    (stem, flags) = (entry.stem(), @names(entry.flags))
    accepted.extend(words_up_to(7).filter(word => @ways(stem, flags, word) > 0))
  }

  accepted
}

// The rest is the model's own reader and writer of dictionaries, and stems that are hard to write.

pub table Glyph | text: Str {
  a             | "a"
  e             | "é"
  slash         | "/"
  backslash     | "\\"
  hash          | "#"
  digit         | "1"
  zero_width    | "\u{200b}"
  non_joiner    | "\u{200c}"
}

pub data Family { glyphs: List<Glyph>, flags: List<Letter> } where 1 <= glyphs.size <= 4
pub type Families = List<Family> where it.size <= 4
pub data ModelLine { stem: Text, flags: List<Text> }

pub fn Language.line_of(self, family: Family) -> ModelLine {
  flags = family.flags.filter(flag => @rules.any(rule => rule.flag == flag))
  ModelLine { stem: family.glyphs.map(glyph => glyph.text).join(""), flags: @names(flags) }
}

// There's no way to write a flag after a backslash.
pub fn Language.writable_lines(self, families: [Family]) -> List<ModelLine> {
  families
    .map(family => @line_of(family))
    .map(line => if line.stem.ends_with("\\") { ModelLine { ..line, flags: [] } } else { line })
}

pub fn Language.spell(self, line: ModelLine) -> Text {
  var text = ""
  for letter in line.stem.chars {
    text.add(if letter == '/' { "\\/" } else { "{letter}" })
  }

  if line.flags.is_empty() and not text.is_blank() { return text }
  "{text}/{line.flags.join(@spelling.separator)}"
}

pub fn Language.write(self, lines: [ModelLine]) -> Text {
  "{lines.size}\n" + lines.map(line => @spell(line) + "\n").join("")
}

// This is stricter than the program's reader, as the count has to be right.
pub fn Language.read(self, file: Str) -> List<ModelLine> {
  lines = file.lines()
  expect file.ends_with("\n") and lines[0].to_int() == lines.size - 1
  lines[1..].map(line => @read_line(line))
}

// As in Hunspell, a slash takes the place of a backslash before it, and otherwise ends the stem.
fn Language.read_line(self, line: Str) -> ModelLine {
  var stem = "", rest = line
  while rest.next_char() is some(letter) {
    if letter == '/' and stem.ends_with("\\") {
      _ = stem.pop()
    } else if letter == '/' and not stem.is_empty() {
      break
    }

    stem.push_char(letter)
  }

  letters = rest.char_list()
  flags: List<Text> = match @spelling {
    _ if rest.is_empty() => []
    :letters | :symbols | :unicode => letters.map(letter => "{letter}")
    :long => letters.chunks(2).map(pair => "{pair[0]}{pair[1]}")
    :number => rest.split(',').map(digits => "{digits}")
  }

  ModelLine { stem, flags }
}

// The word, and what any rule could make of it if conditions didn't matter.
fn Language.guesses(self, word: Str) -> List<Text> {
  ["{word}"] + @rules.map(rule => if rule.is_prefix {
    rule.add.text + word.trim_prefix(rule.strip.text)
  } else {
    word.trim_suffix(rule.strip.text) + rule.add.text
  })
}

// Every word that's within two affixes of the stem, whether or not it's accepted.
pub fn Language.neighbors(self, stem: Str) -> List<Text> {
  Set.of(@guesses(stem).flat_map(word => @guesses(word)).filter(word => not word.is_empty())).keys()
}

pub fn Language.words_of(self, lines: [ModelLine]) -> Set<Text> {
  Set.of(lines.flat_map(line => {
    @neighbors(line.stem).filter(word => @ways(line.stem, line.flags, word) > 0)
  }))
}

// What a word may be pasted from, or an ICONV line made of.
pub table Scrap | text: Str  | is_unseen: Bool {
  a             | "a"        | false
  digit         | "1"        | false
  underscore    | "_"        | false
  e             | "é"        | false
  quote         | "’"        | false
  non_joiner    | "\u{200c}" | false
  joiner        | "\u{200d}" | false
  zero_width    | "\u{200b}" | true
  word_joiner   | "\u{2060}" | true
  soft_hyphen   | "\u{ad}"   | true
}

pub type Scraps = List<Scrap> where 1 <= it.size <= 3

pub fn pasted(scraps: [Scrap]) -> Text { scraps.map(scrap => scrap.text).join("") }

// How a checker reads the words that it's given.
pub data Reading { has_set: Bool, has_comments: Bool, conversions: List<(Scraps, Scraps)> }
  where conversions.size <= 4

pub fn Reading.file(self) -> Text {
  end = if @has_comments { " # a note\n" } else { "\n" }
  "ICONV {@conversions.size}{end}"
    + @conversions.map(((from, to)) => "ICONV {pasted(from)} {pasted(to)}{end}").join("")
    + "OCONV 1\nOCONV a b\n# ICONV a b\n"
    + if @has_set { "SET UTF-8{end}" } else { "# SET UTF-8\nFLAG UTF-8\n" }
}

pub fn Reading.matches(self, word: [Scrap]) -> Bool {
  not word.any(scrap => scrap.is_unseen)
    and (@has_set or word.all(scrap => scrap.text.size == 1))
    and @conversions.all(((from, to)) => from == to or not pasted(word).contains(pasted(from)))
}

// A dictionary, and a request that leaves gaps in its families and in those that it adds.
pub data Job { language: Language, existing: Families, added: Families, gaps: List<u8> }
  where gaps.size <= 6

pub data Plan { dictionary: Text, add: Set<Text>, remove: Set<Text>, approved: Set<Text> }

pub fn Job.plan(self) -> Plan {
  lines = @language.writable_lines(@existing)
  offered = @language.words_of(@added.map(family => @language.line_of(family)))
  pool = @language.words_of(lines).union(offered)
  remove = if pool.is_empty() {
    Set<Text>()
  } else {
    Set.of(@gaps.map(gap => copy pool.key_at(Int(gap) % pool.size)))
  }

  Plan {
    dictionary: @language.write(lines),
    add: offered.difference(remove),
    remove,
    approved: pool.difference(remove),
  }
}
