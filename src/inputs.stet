// Reads the files and the words that the command line names, and refuses those that won't do.
import cli
import io
import system
import ./affixes { Affixes }
import ./checker { Checker }
import ./command_line { PackOptions }
import ./dictionary { Entry }
import ./lines { Mistake }
import ./marks { Marks }
import ./meaning
import ./promises {
  Files, are_ended, are_rules_of, can_be_synced, holds_rules, is_named, is_request_of, reads_agree,
  text_of,
}
import ./revision { Request }
import ./stem_file
import ./words

// Something in the files or the arguments that the user has to mend.
pub data BadInput { message: Text }

// `warning` says why the file may have lost words before it was read.
pub data Stems { entries: List<Entry> = [], warning: Text? = none }

// A second read of a pipe would find it empty, or wait forever. So this opens none of them.
pub fn check_pipes(inputs: [cli.File]) {
  var names = Map<(Int, Int), Text>()
  for input in inputs {
    if io.stat(input.path()) is not some(stat) or stat.kind is not :pipe { continue }
    identity = (stat.device, stat.inode)
    if names.get(identity) is some(earlier) {
      fail BadInput {
        message: "{earlier} and {input.text()} are the same pipe, and a pipe can be read only once",
      }
    }

    names[identity] = input.text()
  }
}

fn bad_line(file: cli.File, mistake: Mistake) -> BadInput {
  BadInput { message: "{file.text()}:{mistake.line_number}: {mistake.message}" }
}

pub fn read_rules(file: cli.File) -> Affixes {
  claim every files: Files {
    if succeeds and reads_agree(files) { are_rules_of(files, file, result) }
  }

  claim every files: Files {
    if succeeds and reads_agree(files) {
      every word: Text {
        result.checker.matches(word) == meaning.can_match(text_of(files, file), word)
      }
    }
  }

  claim every files: Files {
    if succeeds and reads_agree(files) {
      result.has_rule_or_plain_set_line() == holds_rules(files, file)
    }
  }

  affixes.parse(io.read(file.path())) catch Mistake(mistake) { fail bad_line(file, mistake) }
}

// Nearly any text can be read as rules. `pack` may replace the dictionary, so it asks for more.
pub fn check_rules_for_packing(file: cli.File, rules: Affixes) {
  if not rules.has_rule_or_plain_set_line() {
    fail BadInput {
      message: "{file.text()} has neither a PFX or SFX rule nor a line that says just "
        + "SET UTF-8. Name the rules first",
    }
  }
}

// With no dictionary, there are no stems.
pub fn read_stems(rules: Affixes, dictionary_file: cli.File?) -> Stems {
  claim if succeeds { stem_file.are_valid(rules, result.entries) }
  claim every files: Files {
    if succeeds and reads_agree(files) and dictionary_file is some(file) {
      meaning.lists(rules.style, text_of(files, file), result.entries)
    }
  }

  claim if succeeds and dictionary_file is none { result.entries.is_empty() }

  file = dictionary_file else return Stems {}
  parse_stems(rules, file, io.read(file.path()))
}

pub fn parse_stems(rules: Affixes, file: cli.File, contents: [u8]) -> Stems {
  claim if succeeds {
    meaning.lists(rules.style, contents, result.entries)
      and stem_file.are_valid(rules, result.entries)
  }

  entries = stem_file.parse(rules, contents) catch mistake { fail bad_line(file, mistake) }
  damage = stem_file.sign_of_damage(contents) catch mistake { fail bad_line(file, mistake) }
  Stems {
    entries,
    warning: damage.map(sign => "words may be missing from {file.text()}, as {sign}"),
  }
}

pub fn check_word(word: Str) {
  claim if succeeds { words.is_word(word) }

  if word.is_empty() { fail BadInput { message: "a word can't be empty" } }
  if system.raw_name_bytes(word).utf8() is none {
    fail BadInput { message: "a word has to be UTF-8" }
  }

  if words.refusal(word) is some(reason) { fail BadInput { message: "\"{word}\": {reason}" } }
}

// If a checker is given, it has to match every word.
fn gather_words(
  lists: [cli.File],
  single_words: [Text],
  checker: read Checker? = none,
) -> Set<Text> {
  claim if succeeds {
    every word in result { words.is_word(word) and words.suits(checker, word) }
  }

  claim every files: Files {
    if succeeds and reads_agree(files) {
      every word: Text {
        result.has(word) == is_named(files, lists, single_words, word)
      }
    }
  }

  for word in single_words {
    check_word(word)
    if checker?.refusal(word) is some(message) { fail BadInput { message } }
  }

  var gathered = Set.of(single_words)
  for list in lists {
    contents = io.read(list.path())
    listed = words.parse_list(contents, checker) catch mistake { fail bad_line(list, mistake) }
    gathered.add_all(listed)
  }

  gathered
}

// A sync removes whatever its lists leave out. So each has to be whole, as far as can be seen, and
// they have to have a word between them.
fn gather_synced(lists: [cli.File], checker: Checker) -> Set<Text> {
  claim if succeeds {
    every word in result { words.is_word(word) and checker.matches(word) }
  }

  claim every files: Files {
    if succeeds and reads_agree(files) {
      every word: Text { result.has(word) == is_named(files, lists, [], word) }
    }
  }

  claim every files: Files {
    if succeeds and reads_agree(files) { can_be_synced(files, lists) }
  }

  var gathered = Set<Text>()
  for done, list in lists {
    invariant every files: Files {
      if reads_agree(files) { are_ended(files, lists[..done]) }
    }

    contents = io.read(list.path())
    words.check_ending(contents) catch mistake { fail bad_line(list, mistake) }
    listed = words.parse_list(contents, checker) catch mistake { fail bad_line(list, mistake) }
    gathered.add_all(listed)
  }

  if gathered.is_empty() and not lists.is_empty() {
    fail BadInput { message: "the lists for --sync have no words, so nothing was changed" }
  }

  gathered
}

pub fn read_request(rules: Affixes, options: PackOptions) -> Request {
  claim if succeeds {
    (every word in result.add { rules.checker.matches(word) })
      and every word in result.give.forbidden { rules.checker.matches(word) }
  }

  claim every files: Files {
    if succeeds and reads_agree(files) { is_request_of(files, options, result) }
  }

  synced = gather_synced(options.sync, rules.checker)
  var add = gather_words(options.add, options.add_word, rules.checker)
  add.add_all(synced)

  // Stating this keeps the proof quick.
  prove every files: Files {
    if reads_agree(files) {
      can_be_synced(files, options.sync)
        and every word: Text { add.has(word) == promises.is_listed(files, options, word) }
    }
  }

  Request(
    add,
    remove: gather_words(options.remove, options.remove_word),
    give: Marks {
      keepcase: gather_words(options.keepcase, options.keepcase_word, rules.checker),
      nosuggest: gather_words(options.nosuggest, options.nosuggest_word, rules.checker),
      forbidden: gather_words(options.forbid, options.forbid_word, rules.checker),
    },
    unmark: gather_words(options.unmark, options.unmark_word),
    is_sync: not options.sync.is_empty(),
  )
}
