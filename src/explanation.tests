import ./model { Families, Language, ModelEntry, ModelLine, words_up_to }
import ./samples { english, marked_english, rules_of }

fn explained(file: Str, word: Str, affixes: Affixes = english()) -> Text {
  explain(affixes, stem_file.parse(affixes, file.bytes), [word]).text
}

test "each rule is shown, with the suffix first" {
  expect explained("1\nquery/RS", "requeries") == """
    requeries: formed from query/RS
      query -> queries: suffix S replaces "y" with "ies", as the word ends with [^aeiou]y (rules line 9)
      queries -> requeries: prefix R adds "re" (rules line 5)

    """
}

test "every way is shown, once" {
  expect explained("3\nlock/UU\nunlock\nunlock", "unlock") == """
    unlock: formed from lock/UU
      lock -> unlock: prefix U adds "un" (rules line 3)
    unlock: the stem of unlock

    """
}

test "a rule may only strip, or do nothing" {
  affixes = rules_of("PFX P Y 1\nPFX P un 0 un\nSFX S Y 1\nSFX S 0 0 .")
  expect explained("1\nundo/PS", "do", affixes) == """
    do: formed from undo/PS
      undo -> do: prefix P strips "un", as the word starts with un (rules line 2)
    do: formed from undo/PS
      undo -> undo: suffix S changes nothing (rules line 4)
      undo -> do: prefix P strips "un", as the word starts with un (rules line 2)

    """
}

test "a condition can't send commands to the terminal" {
  unsafe = each("\u{1b}", "\u{7}", "\u{9b}", "\u{202e}")
  (keyword, word) = each(("PFX", "sa"), ("SFX", "as"))
  affixes = rules_of("{keyword} S Y 1\n{keyword} S 0 s [^{unsafe}c]")
  expect explained("1\na/S", word, affixes).ends_with(" with [^\u{fffd}c] (rules line 2)\n")
}

test "a word in the wrong case is pointed to the right one" {
  expect explained("2\nApis\nAPI/S", "apis")
    == "apis: not in the dictionary, which has APIs, Apis\n"
  expect explained("1\nAPI", "APIs") == "APIs: not in the dictionary\n"
}

test "a word's marks follow all the ways in which it's formed" {
  file = "5\npod/SF\npods\nkey/!KS\nAPI/K\ndamn/!"
  (word, ending) = each(
    ("pod", "pod: the stem of pod/SF\npod: forbidden\n"),
    ("pods", "(rules line 11)\npods: the stem of pods\n"),
    ("keys", "(rules line 10)\nkeys: keepcase, nosuggest\n"),
    ("API", "API: the stem of API/K\nAPI: keepcase\n"),
    ("damn", "damn: the stem of damn/!\ndamn: nosuggest\n"),
  )
  expect explained(file, word, marked_english()).ends_with(ending)
}

test "a word that isn't accepted isn't offered as another spelling" {
  expect explained("2\nApi/F\nAPI/K", "api", marked_english())
    == "api: not in the dictionary, which has API\n"
  expect explained("1\nApi/{each("F", "tc")}", "api", marked_english())
    == "api: not in the dictionary\n"
}

test "a word has as many explanations as the model has ways" (
  language: Language,
  sample: ModelEntry,
) {
  entry = Entry { stem: sample.stem(), flags: language.names(sample.flags) }
  asked = words_up_to(7)
  lines = explain(rules_of(language.file()), [entry], asked).text.lines().map(line => "{line}")
  ways = lines.filter(line => line.contains(": formed from") or line.contains(": the stem of"))
  for word in asked {
    expect ways.count(line => line.starts_with("{word}:"))
      == language.ways(entry.stem, entry.flags, word)
  }
}

// The line of an explanation for the model's rule at this index. Each rule has a header of its own.
fn model_step(language: Language, index: Int, base: Str, word: Str) -> Text {
  rule = language.rules[index]
  change = match (rule.strip, rule.add) {
    (:empty, :empty) => "changes nothing"
    (:empty, add) => "adds \"{add.text}\""
    (strip, :empty) => "strips \"{strip.text}\""
    (strip, add) => "replaces \"{strip.text}\" with \"{add.text}\""
  }

  (side, end) = if rule.is_prefix { ("prefix", "starts") } else { ("suffix", "ends") }
  reason = if rule.pattern is :anything {
    ""
  } else {
    ", as the word {end} with {rule.pattern.text}"
  }

  line_number = language.file().lines().size - 2 * (language.rules.size - 1 - index)
  "  {base} -> {word}: {side} {language.name(rule.flag)} {change}{reason} (rules line {line_number})\n"
}

// One paragraph for each way in which the model's line forms the word.
fn model_ways(language: Language, line: ModelLine, word: Str) -> List<Text> {
  var ways = List<Text>()
  if word == line.stem { ways.push("{word}: the stem of {language.spell(line)}\n") }
  heading = "{word}: formed from {language.spell(line)}\n"
  for outer_at, outer in language.rules {
    if not line.flags.has(language.name(outer.flag)) { continue }
    base = language.undo(outer, word) else continue
    last_step = model_step(language, outer_at, base, word)
    if base == line.stem { ways.push(heading + last_step) }
    if not (outer.is_prefix and outer.combines) { continue }
    for inner_at, inner in language.rules {
      if line.flags.has(language.name(inner.flag))
          and not inner.is_prefix
          and inner.combines
          and language.undo(inner, base) == line.stem {
        ways.push(heading + model_step(language, inner_at, line.stem, base) + last_step)
      }
    }
  }

  ways
}

// Keeps each step with the heading above it.
fn paragraphs(text: Str) -> List<Text> {
  var found = List<Text>()
  for line in text.split_inclusive('\n') {
    if line.starts_with(" ") { found[found.size - 1].add(line) } else { found.push(line) }
  }

  found
}

test "every stem, step and line number that's shown is the model's" (
  language: Language,
  families: Families,
) {
  lines = language.writable_lines(families)
  affixes = rules_of(language.file())
  entries = stem_file.parse(affixes, language.write(lines).bytes)
  asked = lines.flat_map(line => language.neighbors(line.stem))
  var whole_text = "", accepts_all = true
  for word in asked {
    ways = Set.of(lines.flat_map(line => model_ways(language, line, word))).keys()
    report = explain(affixes, entries, [word])
    expect report.accepts_all == not ways.is_empty()
    if ways.is_empty() {
      expect report.text == "{word}: not in the dictionary\n"
    } else {
      expect paragraphs(report.text).sorted() == ways.sorted()
    }

    whole_text.add(report.text)
    accepts_all = accepts_all and report.accepts_all
  }

  expect explain(affixes, entries, asked) == Report { text: whole_text, accepts_all }
}
