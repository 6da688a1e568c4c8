// Tells the writers how a dictionary forms a word.
import unicode
import ./affixes { Affixes }
import ./dictionary { Entry, Form }
import ./flags { FlagStyle }
import ./rule { Rule }
import ./stem_file

pub data Report { text: Text, accepts_all: Bool }

data Derivation { entry: read Entry, form: Form }

pub fn explain(affixes: Affixes, entries: [Entry], asked: [Text]) -> Report {
  found = derivations(affixes, entries, Set.of(asked)).group_by(way => way.form.word)
  accepts_all = asked.all(word => found.has(word))
  spellings: Map<Text, List<Text>> = if accepts_all {
    Map()
  } else {
    dictionary.expand(affixes, entries).keys().group_by(word => unicode.fold_full(word))
  }

  var text = ""
  for word in asked {
    if found.get(word) is some(ways) {
      // A line or a flag that's repeated is the same way twice.
      for way in Set.of(ways.map(way => way.describe(affixes.style))) { text.add(way) }
    } else if spellings.get(unicode.fold_full(word)) is some(others) {
      text.add("{word}: not in the dictionary, which has {others.sorted().join(", ")}\n")
    } else {
      text.add("{word}: not in the dictionary\n")
    }
  }

  Report { text, accepts_all }
}

// Finds every way in which the entries form any of the words.
fn derivations(affixes: Affixes, entries: [Entry], words: Set<Text>) -> List<Derivation> {
  from affixes, entries
  claim every way: Derivation {
    result.has(way)
      == (words.has(way.form.word)
        and entries.has(way.entry)
        and way.form.comes_from(affixes, way.entry))
  }

  entries.flat_map(
    entry => entry.forms(affixes)
      .filter(form => words.has(form.word))
      .map(form => Derivation { entry, form })
  )
}

fn Derivation.describe(self, style: FlagStyle) -> Text {
  line = stem_file.format_entry(style, @entry)
  if @form.suffix is none and @form.prefix is none { return "{@form.word}: the stem of {line}\n" }

  var text = "{@form.word}: formed from {line}\n", word = copy @entry.stem
  for step in [@form.suffix, @form.prefix] {
    some(rule) = step else continue
    next = rule.apply(word) else panic("a form's rules apply to its stem")
    text.add("  {word} -> {next}: {describe_rule(rule)}\n")
    word = next
  }

  text
}

fn describe_rule(rule: Rule) -> Text {
  change = match (rule.strip.is_empty(), rule.add.is_empty()) {
    (true, true) => "changes nothing"
    (true, false) => "adds \"{rule.add}\""
    (false, true) => "strips \"{rule.strip}\""
    (false, false) => "replaces \"{rule.strip}\" with \"{rule.add}\""
  }

  source = rule.condition.source
  reason = match rule.side {
    _ if source == "." => ""
    :prefix => ", as the word starts with {source}"
    :suffix => ", as the word ends with {source}"
  }

  "{rule.side.name} {rule.flag} {change}{reason} (rules line {rule.line_number})"
}
