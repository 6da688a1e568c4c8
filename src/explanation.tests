import ./model { Language, ModelEntry, words_up_to }
import ./samples { english, rules_of }

fn explained(file: Str, word: Str, affixes: Affixes = english()) -> Text {
  explain(affixes, stem_file.parse(affixes, file.bytes), [word]).text
}

test "each rule is shown, with the suffix first" {
  expect explained("1\nquery/RS", "requeries") == """
    requeries: formed from query/RS
      query -> queries: suffix S replaces "y" with "ies", as the word ends with [^aeiou]y (rules line 9)
      queries -> requeries: prefix R adds "re" (rules line 5)

    """
}

test "every way is shown, once" {
  expect explained("3\nlock/UU\nunlock\nunlock", "unlock") == """
    unlock: formed from lock/UU
      lock -> unlock: prefix U adds "un" (rules line 3)
    unlock: the stem of unlock

    """
}

test "a rule may only strip, or do nothing" {
  affixes = rules_of("PFX P Y 1\nPFX P un 0 un\nSFX S Y 1\nSFX S 0 0 .")
  expect explained("1\nundo/PS", "do", affixes) == """
    do: formed from undo/PS
      undo -> do: prefix P strips "un", as the word starts with un (rules line 2)
    do: formed from undo/PS
      undo -> undo: suffix S changes nothing (rules line 4)
      undo -> do: prefix P strips "un", as the word starts with un (rules line 2)

    """
}

test "a word in the wrong case is pointed to the right one" {
  expect explained("2\nApis\nAPI/S", "apis")
    == "apis: not in the dictionary, which has APIs, Apis\n"
  expect explained("1\nAPI", "APIs") == "APIs: not in the dictionary\n"
}

test "a word has as many explanations as the model has ways" (
  language: Language,
  sample: ModelEntry,
) {
  entry = Entry { stem: sample.stem(), flags: language.names(sample.flags) }
  asked = words_up_to(7)
  lines = explain(rules_of(language.file()), [entry], asked).text.lines().map(line => "{line}")
  ways = lines.filter(line => line.contains(": formed from") or line.contains(": the stem of"))
  for word in asked {
    expect ways.count(line => line.starts_with("{word}:"))
      == language.ways(entry.stem, entry.flags, word)
  }
}
