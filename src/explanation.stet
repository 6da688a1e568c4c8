// Tells the writers how a dictionary forms a word.
import printf
import unicode
import ./affixes { Affixes }
import ./dictionary { Entry, Form, is_formed }
import ./flags { FlagStyle }
import ./marks { Marks, accepts, has_mark }
import ./meaning { spells }
import ./roles { Mark }
import ./rule { Rule }
import ./stem_file { can_write }

pub data Report { text: Text, accepts_all: Bool }

data Derivation { entry: read Entry, form: Form }

spec fn Derivation.is_for(self, affixes: Affixes, entries: [Entry], word: Text) -> Bool {
  @form.word == word and entries.has(@entry) and @form.comes_from(affixes, @entry)
}

spec fn step_line(rule: Rule, base: Text, word: Text) -> [u8] {
  "  {base} -> {word}: " + wording_of(rule) + "\n"
}

spec fn wording_of(rule: Rule) -> [u8] {
  (side, end) = if rule.side is :prefix { ("prefix", "starts") } else { ("suffix", "ends") }
  change = if rule.strip.size == 0 {
    if rule.add.size == 0 { "changes nothing" } else { "adds \"{rule.add}\"" }
  } else {
    if rule.add.size == 0 {
      "strips \"{rule.strip}\""
    } else {
      "replaces \"{rule.strip}\" with \"{rule.add}\""
    }
  }

  reason = if rule.condition.source == "." {
    ""
  } else {
    ", as the word {end} with {printf.replace_control_chars(rule.condition.source)}"
  }

  side + " {rule.flag} " + change + reason + " (rules line {rule.line_number})"
}

// Says whether the paragraph has the dictionary's line, and each step from its stem to the word.
spec fn Derivation.is_shown_by(self, style: FlagStyle, paragraph: [u8]) -> Bool {
  opaque
  (stem, word) = (@entry.stem, @form.word)
  any line: Text {
    heading = "{word}: formed from {line}\n"
    spells(style, line, @entry) and match (@form.suffix, @form.prefix) {
      (none, none) => paragraph == "{word}: the stem of {line}\n"
      (some(rule), none) | (none, some(rule)) => paragraph == heading + step_line(rule, stem, word)
      (some(suffix), some(prefix)) => any middle: Text {
        suffix.turns(stem, middle)
          and prefix.turns(middle, word)
          and paragraph
            == heading + step_line(suffix, stem, middle) + step_line(prefix, middle, word)
      }
    }
  }
}

// Says whether there's a paragraph for each way to form the word, and no other paragraph.
spec fn show_all_ways(affixes: Affixes, entries: [Entry], word: Text, paragraphs: [Text]) -> Bool {
  paragraphs.all_distinct(paragraph => paragraph)
    and (every paragraph in paragraphs {
      any way: Derivation {
        way.is_for(affixes, entries, word) and way.is_shown_by(affixes.style, paragraph)
      }
    })
    and every way: Derivation {
      not way.is_for(affixes, entries, word)
        or any paragraph in paragraphs { way.is_shown_by(affixes.style, paragraph) }
    }
}

// The line that follows the ways in which a word is formed, if there's more to say.
spec fn last_line(affixes: Affixes, entries: [Entry], word: Text) -> [u8] {
  standing_line(
    word,
    is_only_in_compounds: marks.takes(affixes, entries, word, :only_in_compounds),
    is_keepcase: has_mark(affixes, entries, word, :keepcase),
    is_nosuggest: has_mark(affixes, entries, word, :nosuggest),
    is_forbidden: has_mark(affixes, entries, word, :forbidden),
  )
}

spec fn standing_line(
  word: Text,
  is_only_in_compounds: Bool,
  is_keepcase: Bool,
  is_nosuggest: Bool,
  is_forbidden: Bool,
) -> [u8] {
  opaque
  if is_only_in_compounds { return "{word}: only in compounds\n" }
  if is_forbidden { return "{word}: forbidden\n" }
  if is_keepcase and is_nosuggest { return "{word}: keepcase, nosuggest\n" }
  if is_keepcase { return "{word}: keepcase\n" }
  if is_nosuggest { "{word}: nosuggest\n" } else { [] }
}

spec fn answers(affixes: Affixes, entries: [Entry], word: Text, answer: [u8]) -> Bool {
  if is_formed(affixes, entries, word) {
    any paragraphs: List<Text> {
      answer == joined(paragraphs) + last_line(affixes, entries, word)
        and show_all_ways(affixes, entries, word, paragraphs)
    }
  } else {
    answer == "{word}: not in the dictionary\n" or any others: List<Text> {
      answer
          == "{word}: not in the dictionary, which has "
            + others.map(other => other.bytes).join(", ")
            + "\n"
        and every other in others { accepts(affixes, entries, other) }
    }
  }
}

spec fn joined(parts: [Text]) -> [u8] { parts.map(part => part.bytes).join("") }

// Says whether the text is a true answer for each word, in order, and nothing else.
pub spec fn explains(affixes: Affixes, entries: [Entry], asked: [Text], text: [u8]) -> Bool {
  opaque
  any parts: List<Text> {
    text == joined(parts)
      and parts.size == asked.size
      and every i, word in asked { answers(affixes, entries, word, parts[i]) }
  }
}

pub fn explain(affixes: Affixes, entries: [Entry], asked: [Text]) -> Report {
  proved require every entry in entries { can_write(affixes, entry) }
  claim result.accepts_all == every word in asked { accepts(affixes, entries, word) }
  claim explains(affixes, entries, asked, result.text)

  found = ways_by_word(affixes, entries, asked)
  marked = marks.find(affixes, entries)
  only_in_compounds = marks.words_taking(affixes, entries, :only_in_compounds)
  accepts_all = asked.all(
    word => found.has(word) and not (marked.forbidden.has(word) or only_in_compounds.has(word))
  )
  spellings: Map<Text, List<Text>> = if accepts_all {
    Map()
  } else {
    spellings_of(affixes, entries)
  }

  var parts = List<Text>()
  for done, word in asked {
    invariant parts.size == done
      and every i in 0..done { answers(affixes, entries, asked[i], parts[i]) }

    if found.get(word) is some(ways) {
      paragraphs = describe_all(affixes, ways)
      prove show_all_ways(affixes, entries, word, paragraphs)
      last = describe_standing(marked, only_in_compounds, word)
      parts.push(paragraphs.join("") + last)
    } else if spellings.get(unicode.fold_full(word)) is some(others) {
      sorted = others.sorted()
      parts.push("{word}: not in the dictionary, which has {sorted.join(", ")}\n")
    } else {
      parts.push("{word}: not in the dictionary\n")
    }
  }

  Report { text: parts.join(""), accepts_all }
}

// A word with no marks gets no line.
fn describe_standing(marked: Marks, only_in_compounds: Set<Text>, word: Text) -> Text {
  proved require not (marked.forbidden.has(word)
    and (marked.keepcase.has(word) or marked.nosuggest.has(word)))
  claim result == standing_line(
    word,
    only_in_compounds.has(word),
    marked.keepcase.has(word),
    marked.nosuggest.has(word),
    marked.forbidden.has(word),
  )

  if only_in_compounds.has(word) { return "{word}: only in compounds\n" }
  names = Mark.all.filter(mark => marked.words_with(mark).has(word)).map(mark => mark.name)
  if names.is_empty() { "" } else { "{word}: {names.join(", ")}\n" }
}

// Groups the accepted words that differ only in case.
fn spellings_of(affixes: Affixes, entries: [Entry]) -> Map<Text, List<Text>> {
  claim every _, group in result {
    every word in group { accepts(affixes, entries, word) }
  }

  marks.accepted_words(affixes, entries).keys().group_by(word => unicode.fold_full(word))
}

fn ways_by_word(affixes: Affixes, entries: [Entry], asked: [Text]) -> Map<Text, List<Derivation>> {
  from affixes, entries
  claim every word in asked { result.has(word) == is_formed(affixes, entries, word) }
  claim every word, ways in result {
    every way: Derivation { ways.has(way) == way.is_for(affixes, entries, word) }
  }

  derivations(affixes, entries, Set.of(asked)).group_by(way => way.form.word)
}

// A line or a flag that's repeated is the same way twice.
fn describe_all(affixes: Affixes, ways: [Derivation]) -> List<Text> {
  proved require every way in ways {
    can_write(affixes, way.entry) and way.form.comes_from(affixes, way.entry)
  }

  claim result.all_distinct(paragraph => paragraph)
  claim every paragraph in result {
    any way in ways { way.is_shown_by(affixes.style, paragraph) }
  }

  claim every way in ways {
    any paragraph in result { way.is_shown_by(affixes.style, paragraph) }
  }

  Set.of(ways.map(way => way.describe(affixes))).keys()
}

// Finds every way in which the entries form any of the words.
fn derivations(affixes: Affixes, entries: [Entry], words: Set<Text>) -> List<Derivation> {
  from affixes, entries
  claim every way: Derivation {
    result.has(way)
      == (words.has(way.form.word)
        and entries.has(way.entry)
        and way.form.comes_from(affixes, way.entry))
  }

  entries.flat_map(
    entry => entry.forms(affixes)
      .filter(form => words.has(form.word))
      .map(form => Derivation { entry, form })
  )
}

fn Derivation.describe(self, affixes: Affixes) -> Text {
  proved require can_write(affixes, @entry), @form.comes_from(affixes, @entry)
  claim @is_shown_by(affixes.style, result)

  line = stem_file.format_entry(affixes.style, @entry)
  heading = "{@form.word}: formed from {line}\n"
  match (@form.suffix, @form.prefix) {
    (none, none) => "{@form.word}: the stem of {line}\n"
    (some(rule), none) | (none, some(rule)) =>
      heading + describe_step(rule, @entry.stem, @form.word)
    (some(suffix), some(prefix)) => {
      middle = suffix.apply(@entry.stem) else panic("a form's rules apply to its stem")
      heading
        + describe_step(suffix, @entry.stem, middle)
        + describe_step(prefix, middle, @form.word)
    }
  }
}

fn describe_step(rule: Rule, base: Text, word: Text) -> Text {
  claim result == step_line(rule, base, word)

  "  {base} -> {word}: {describe_rule(rule)}\n"
}

fn describe_rule(rule: Rule) -> Text {
  claim result == wording_of(rule)

  change = match (rule.strip.is_empty(), rule.add.is_empty()) {
    (true, true) => "changes nothing"
    (true, false) => "adds \"{rule.add}\""
    (false, true) => "strips \"{rule.strip}\""
    (false, false) => "replaces \"{rule.strip}\" with \"{rule.add}\""
  }

  // Unlike words, flags and affixes, a condition may hold any character.
  source = printf.replace_control_chars(rule.condition.source)
  reason = match rule.side {
    _ if rule.condition.source == "." => ""
    :prefix => ", as the word starts with {source}"
    :suffix => ", as the word ends with {source}"
  }

  "{rule.side.name} {rule.flag} {change}{reason} (rules line {rule.line_number})"
}
