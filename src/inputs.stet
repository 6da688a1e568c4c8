// Reads the files and the words that the command line names, and refuses those that won't do.
import cli
import io
import system
import ./affixes { Affixes }
import ./checker { Checker }
import ./command_line { PackOptions }
import ./dictionary { Entry }
import ./lines { Mistake }
import ./marks { Marks }
import ./meaning
import ./promises {
  Files, are_ended, are_rules_of, holds_rules, is_listed, is_named, is_request_of, reads_agree,
  syncs_a_word, text_of,
}
import ./revision { Request }
import ./stem_file
import ./words

// Something in the files or the arguments that the user has to mend.
pub data BadInput { message: Text }

// `warning` says why the file may have lost words before it was read.
pub data Stems { entries: List<Entry> = [], warning: Text? = none }

// A second read of a pipe would find it empty, or wait forever. So this opens none of them.
pub fn check_pipes(inputs: [cli.File]) {
  var names = Map<(Int, Int), Text>()
  for input in inputs {
    if io.stat(input.path()) is not some(stat) or stat.kind is not :pipe { continue }
    identity = (stat.device, stat.inode)
    if names.get(identity) is some(earlier) {
      fail BadInput {
        message: "{earlier} and {input.text()} are the same pipe, and a pipe can be read only once",
      }
    }

    names[identity] = input.text()
  }
}

fn parse_file<T: Owned>(file: cli.File, parse: fn([u8]) -> T fails Mistake) -> T {
  parse_contents(file, io.read(file.path()), parse)
}

fn parse_contents<T: Owned>(
  file: cli.File,
  contents: [u8],
  parse: fn([u8]) -> T fails Mistake,
) -> T {
  parse(contents) catch mistake {
    fail BadInput { message: "{file.text()}:{mistake.line_number}: {mistake.message}" }
  }
}

pub fn read_rules(file: cli.File) -> Affixes {
  claim every files: Files {
    if succeeds and reads_agree(files) { are_rules_of(files, file, result) }
  }

  claim every files: Files {
    if succeeds and reads_agree(files) {
      every word: Text {
        result.checker.matches(word) == meaning.can_match(text_of(files, file), word)
      }
    }
  }

  claim every files: Files {
    if succeeds and reads_agree(files) { result.are_recognized() == holds_rules(files, file) }
  }

  parse_file(file, affixes.parse)
}

// With no dictionary, there are no stems.
pub fn read_stems(rules: Affixes, dictionary_file: cli.File?) -> Stems {
  claim if succeeds { stem_file.are_valid(rules, result.entries) }
  claim every files: Files {
    if succeeds and reads_agree(files) and dictionary_file is some(file) {
      meaning.lists(rules.style, text_of(files, file), result.entries)
    }
  }

  claim if succeeds and dictionary_file is none { result.entries.is_empty() }

  file = dictionary_file else return Stems {}
  parse_stems(rules, file, io.read(file.path()))
}

pub fn parse_stems(rules: Affixes, file: cli.File, contents: [u8]) -> Stems {
  claim if succeeds {
    meaning.lists(rules.style, contents, result.entries)
      and stem_file.are_valid(rules, result.entries)
  }

  parse_contents(file, contents, _ => Stems {
    entries: stem_file.parse(rules, contents),
    warning: stem_file.sign_of_damage(contents)
      .map(sign => "words may be missing from {file.text()}, as {sign}"),
  })
}

pub fn check_word(word: Str) {
  claim if succeeds { words.is_word(word) }

  if word.is_empty() { fail BadInput { message: "a word can't be empty" } }
  if system.raw_name_bytes(word).utf8() is none {
    fail BadInput { message: "a word has to be UTF-8" }
  }

  if words.refusal(word) is some(reason) { fail BadInput { message: "\"{word}\": {reason}" } }
}

// If a checker is given, it has to match every word.
fn gather_words(
  lists: [cli.File],
  single_words: [Text],
  checker: read Checker? = none,
  must_be_ended: Bool = false,
) -> Set<Text> {
  claim if succeeds {
    every word in result { words.is_word(word) and words.suits(checker, word) }
  }

  claim every files: Files {
    if succeeds and reads_agree(files) {
      every word: Text {
        result.has(word) == is_named(files, lists, single_words, word)
      }
    }
  }

  claim every files: Files {
    if succeeds and reads_agree(files) and must_be_ended { are_ended(files, lists) }
  }

  for word in single_words {
    check_word(word)
    if checker?.refusal(word) is some(message) { fail BadInput { message } }
  }

  var gathered = Set.of(single_words)
  for list in lists {
    gathered.add_all(parse_file(list, contents => {
      if must_be_ended { words.check_ending(contents) }
      words.parse_list(contents, checker)
    }))
  }

  gathered
}

// The words of --sync, --add and --add-word.
fn gather_additions(rules: Affixes, options: PackOptions) -> Set<Text> {
  claim if succeeds {
    every word in result { words.is_word(word) and rules.checker.matches(word) }
  }

  claim every files: Files {
    if succeeds and reads_agree(files) {
      every word: Text { result.has(word) == is_listed(files, options, word) }
    }
  }

  claim every files: Files {
    if succeeds and reads_agree(files) and options.sync.size > 0 { syncs_a_word(files, options) }
  }

  claim every files: Files {
    if succeeds and reads_agree(files) { are_ended(files, options.sync) }
  }

  synced = gather_words(options.sync, [], rules.checker, must_be_ended: true)
  if synced.is_empty() and not options.sync.is_empty() {
    fail BadInput { message: "the lists for --sync have no words, so nothing was changed" }
  }

  var gathered = gather_words(options.add, options.add_word, rules.checker)
  gathered.add_all(synced)
  gathered
}

pub fn read_request(rules: Affixes, options: PackOptions) -> Request {
  claim if succeeds {
    (every word in result.add { rules.checker.matches(word) })
      and every word in result.give.forbidden { rules.checker.matches(word) }
  }

  claim every files: Files {
    if succeeds and reads_agree(files) { is_request_of(files, options, result) }
  }

  claim every files: Files {
    if succeeds and reads_agree(files) and options.sync.size > 0 { syncs_a_word(files, options) }
  }

  claim every files: Files {
    if succeeds and reads_agree(files) { are_ended(files, options.sync) }
  }

  Request(
    add: gather_additions(rules, options),
    remove: gather_words(options.remove, options.remove_word),
    give: Marks {
      keepcase: gather_words(options.keepcase, options.keepcase_word, rules.checker),
      nosuggest: gather_words(options.nosuggest, options.nosuggest_word, rules.checker),
      forbidden: gather_words(options.forbid, options.forbid_word, rules.checker),
    },
    unmark: gather_words(options.unmark, options.unmark_word),
    is_sync: not options.sync.is_empty(),
  )
}
