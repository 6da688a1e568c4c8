// What each command promises, from the files that it's given to the text that it prints or saves.
import cli
import io
import ./affixes { Affixes }
import ./command_line { Command, PackOptions }
import ./dictionary { Entry }
import ./explanation
import ./lines { content_of }
import ./meaning { file_accepts, file_marks, is_valid }
import ./revision { Request }
import ./roles { Mark }
import ./words

// What each file holds, by its name.
pub type Files = Map<Text, List<u8>>

// Another program may change a file between two reads. So a promise is about every `files` that
// agrees with all that the command read.
pub spec fn reads_agree(files: Files) -> Bool {
  every io.read(path, _) returned contents { files.get(path.display()) == contents }
}

// Says whether `files` has `held` under each name that was found to lead to the output.
pub spec fn held_agrees(files: Files, out: Path, held: [u8]?) -> Bool {
  every io.is_same_file(path, other) returned is_same {
    if is_same and other == out and held is some(contents) { files.get(path.display()) == contents }
  }
}

pub spec fn text_of(files: Files, file: cli.File) -> [u8] {
  files.get(file.path().display()) else []
}

pub spec fn are_rules_of(files: Files, file: cli.File, rules: Affixes) -> Bool {
  affixes.parse(text_of(files, file)) returns parsed and identical(parsed, rules)
}

pub spec fn holds_rules(files: Files, file: cli.File) -> Bool {
  opaque
  text = text_of(files, file)
  affixes.parse(text) returns rules and meaning.are_rules(text, rules)
}

pub spec fn is_named(files: Files, lists: [cli.File], single_words: [Text], word: Text) -> Bool {
  single_words.has(word) or any list in lists { content_of(text_of(files, list)).has(word.bytes) }
}

spec fn is_given(files: Files, options: PackOptions, word: Text, mark: Mark) -> Bool {
  match mark {
    :keepcase => is_named(files, options.keepcase, options.keepcase_word, word)
    :nosuggest => is_named(files, options.nosuggest, options.nosuggest_word, word)
    :forbidden => is_named(files, options.forbid, options.forbid_word, word)
  }
}

pub spec fn is_listed(files: Files, options: PackOptions, word: Text) -> Bool {
  is_named(files, options.add, options.add_word, word) or is_named(files, options.sync, [], word)
}

spec fn is_added(files: Files, options: PackOptions, word: Text) -> Bool {
  is_listed(files, options, word)
    or is_given(files, options, word, :keepcase)
    or is_given(files, options, word, :nosuggest)
}

spec fn is_removed(files: Files, options: PackOptions, word: Text) -> Bool {
  is_named(files, options.remove, options.remove_word, word)
    or is_given(files, options, word, :forbidden)
}

pub spec fn syncs_a_word(files: Files, options: PackOptions) -> Bool {
  any word: Text { is_named(files, options.sync, [], word) }
}

pub spec fn are_ended(files: Files, lists: [cli.File]) -> Bool {
  every list in lists { meaning.ends_its_words(text_of(files, list)) }
}

pub spec fn can_be_synced(files: Files, lists: [cli.File]) -> Bool {
  are_ended(files, lists)
    and if lists.size > 0 {
      any word: Text { is_named(files, lists, [], word) }
    }
}

// Options whose lists can't be synced make no request at all.
pub spec fn is_request_of(files: Files, options: PackOptions, request: Request) -> Bool {
  opaque
  can_be_synced(files, options.sync)
    and request.is_sync == (options.sync.size > 0)
    and every word: Text {
      request.add.has(word) == is_added(files, options, word)
        and request.remove.has(word) == is_removed(files, options, word)
        and request.give.keepcase.has(word) == is_given(files, options, word, :keepcase)
        and request.give.nosuggest.has(word) == is_given(files, options, word, :nosuggest)
        and request.give.forbidden.has(word) == is_given(files, options, word, :forbidden)
        and request.unmark.has(word) == is_named(files, options.unmark, options.unmark_word, word)
    }
}

pub spec fn adds_only_matches(files: Files, rules_file: cli.File, options: PackOptions) -> Bool {
  every word: Text {
    if is_added(files, options, word) or is_given(files, options, word, :forbidden) {
      meaning.can_match(text_of(files, rules_file), word)
    }
  }
}

spec fn was_accepted(files: Files, rules: Affixes, dictionary_file: cli.File?, word: Text) -> Bool {
  dictionary_file is some(file) and file_accepts(rules, text_of(files, file), word)
}

spec fn was_marked(
  files: Files,
  rules: Affixes,
  dictionary_file: cli.File?,
  word: Text,
  mark: Mark,
) -> Bool {
  dictionary_file is some(file) and file_marks(rules, text_of(files, file), word, mark)
}

spec fn keeps_compounds(
  files: Files,
  rules: Affixes,
  dictionary_file: cli.File?,
  output: [u8],
) -> Bool {
  every entry: Entry {
    if entry.is_compound(rules) {
      meaning.has_line(rules.style, output, entry)
        == (dictionary_file is some(file)
          and meaning.has_line(rules.style, text_of(files, file), entry))
    }
  }
}

// Says whether `output` is a dictionary of the old words and the added ones, less the removed ones,
// with the marks that the request leaves them, and no word was both added and removed. After a
// sync, it has just the added words.
pub spec fn is_revised(
  files: Files,
  rules: Affixes,
  dictionary_file: cli.File?,
  request: Request,
  output: [u8],
) -> Bool {
  is_valid(rules, output)
    and meaning.splits_by_marks(rules, output)
    and keeps_compounds(files, rules, dictionary_file, output)
    and (every word in request.add { not request.remove.has(word) })
    and (every word: Text {
      file_accepts(rules, output, word)
        == ((was_accepted(files, rules, dictionary_file, word) or request.add.has(word))
          and not request.removes(word))
    })
    and (if request.is_sync {
      every word: Text { file_accepts(rules, output, word) == request.add.has(word) }
    })
    and every word: Text {
      every mark: Mark {
        file_marks(rules, output, word, mark) == request.leaves_marked(
          word,
          mark,
          was_marked(files, rules, dictionary_file, word, mark),
        )
      }
    }
}

// The same, for the rules and the request that the command line names.
pub spec fn is_packed(
  files: Files,
  rules_file: cli.File,
  dictionary_file: cli.File?,
  options: PackOptions,
  output: [u8],
) -> Bool {
  affixes.parse(text_of(files, rules_file)) returns rules and any request: Request {
    is_request_of(files, options, request)
      and is_revised(files, rules, dictionary_file, request, output)
  }
}

// Says whether `output` still has each word of `held` that the request doesn't remove.
pub spec fn keeps_words(rules: Affixes, held: [u8], request: Request, output: [u8]) -> Bool {
  every word: Text {
    if file_accepts(rules, held, word) and not request.removes(word) {
      file_accepts(rules, output, word)
    }
  }
}

// Says whether `output` has a line for each word that has the mark, or with no mark given, that the
// dictionary accepts, and no other.
pub spec fn is_expanded(
  files: Files,
  rules_file: cli.File,
  dictionary_file: cli.File,
  only: Mark?,
  output: [u8],
) -> Bool {
  text = text_of(files, dictionary_file)
  affixes.parse(text_of(files, rules_file)) returns rules and any listed: List<Text> {
    output == words.one_per_line(listed)
      and listed.all_distinct(word => word)
      and every word: Text {
        listed.has(word) == match only {
          some(mark) => file_marks(rules, text, word, mark)
          none => file_accepts(rules, text, word)
        }
      }
  }
}

pub spec fn is_explained(
  files: Files,
  rules_file: cli.File,
  dictionary_file: cli.File,
  asked: [Text],
  output: [u8],
  accepts_all: Bool,
) -> Bool {
  text = text_of(files, dictionary_file)
  affixes.parse(text_of(files, rules_file)) returns rules
    and accepts_all == (every word in asked { file_accepts(rules, text, word) })
    and any entries: List<Entry> {
      meaning.lists(rules.style, text, entries)
        and explanation.explains(rules, entries, asked, output)
    }
}

// Says whether this is what the command should print, and the code that it should exit with.
pub spec fn is_answer(files: Files, command: Command, output: [u8], code: u8) -> Bool {
  match command {
    :pack(rules, dictionary, options) => code == 0
      and if options.out is none {
        is_packed(files, rules, dictionary, options, output)
      } else {
        output.size == 0
      }
    :expand(rules, dictionary, options) =>
      code == 0 and is_expanded(files, rules, dictionary, options.only, output)
    :explain(rules, dictionary, asked) =>
      code <= 1 and is_explained(files, rules, dictionary, asked, output, code == 0)
  }
}
