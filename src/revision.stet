// Applies the writers' request to a dictionary, and checks the new file before anyone can save it.
import ./affixes { Affixes }
import ./dictionary { Entry }
import ./layout
import ./marks { Lexicon, Marks, accepts, has_mark }
import ./meaning { accepts_as_listed, file_accepts, file_marks, is_valid }
import ./roles { Mark }
import ./stem_file
import ./words { is_word }

pub type Request { pub readonly add: Set<Text>, pub readonly remove: Set<Text> }
  claim every word in @add { is_word(word) }

pub fn Request.new(take add: Set<Text>, take remove: Set<Text>) -> Request {
  proved require every word in add { is_word(word) }

  Request { add, remove }
}

// Words that the request both adds and removes.
pub data Contradiction { words: List<Text> }

// Any other reason why the request can't be met. The message names the word.
pub data Refusal { message: Text }

pub data Revision {
  file: Text,
  word_count: Size,
  stem_count: Size,
  added_count: Size,
  removed_count: Size,
  // Words that were to be removed but weren't there, which may be typos.
  not_found: List<Text>,
}

pub fn revise(affixes: Affixes, existing: [Entry], request: Request) -> Revision {
  proved require every entry in existing { is_word(entry.stem) }
  claim if any word in request.add { request.remove.has(word) } { fails }
  claim if succeeds {
    every word: Text {
      file_accepts(affixes, result.file, word)
        == ((accepts(affixes, existing, word) or request.add.has(word))
          and not request.remove.has(word))
    }
  }

  // The next run can read the file.
  claim if succeeds { is_valid(affixes, result.file) }

  // A word that the request doesn't name keeps its standing, whatever happens to its relatives.
  claim if succeeds {
    every word: Text {
      request.add.has(word)
        or request.remove.has(word)
        or (file_accepts(affixes, result.file, word) == accepts(affixes, existing, word)
          and every mark: Mark {
            file_marks(affixes, result.file, word, mark) == has_mark(affixes, existing, word, mark)
          })
    }
  }

  if request.add.has_any(request.remove) {
    fail Contradiction { words: request.add.intersection(request.remove).keys() }
  }

  before = Lexicon.of(affixes, existing)
  if request.add.intersection(before.marks.forbidden).keys().first() is some(word) {
    fail Refusal { message: "can't add {word}, as it's forbidden" }
  }

  after = request.applied_to(before)
  proof dictionary.forms_only_words(affixes, existing)
  entries = layout.arrange(affixes, after) catch stuck {
    fail Refusal {
      message: "{stuck.word} would lose its marks, as it needs a line and can't carry a flag",
    }
  }

  file = stem_file.format(affixes, entries)
  proof accepts_as_listed(affixes, file, entries)
  check(affixes, file, after)

  Revision {
    file,
    word_count: after.accepted.size,
    stem_count: entries.size,
    added_count: request.add.count(word => not before.accepted.has(word)),
    removed_count: request.remove.count(word => before.accepted.has(word)),
    not_found: request.remove.difference(before.accepted).keys(),
  }
}

fn Request.applied_to(self, before: Lexicon) -> Lexicon {
  Lexicon {
    accepted: before.accepted.union(@add).difference(@remove),
    marks: Marks {
      keepcase: before.marks.keepcase.difference(@remove),
      nosuggest: before.marks.nosuggest.difference(@remove),
      forbidden: before.marks.forbidden,
    },
  }
}

spec fn holds_exactly(affixes: Affixes, file: Str, approved: Lexicon) -> Bool {
  is_valid(affixes, file) and every word: Text {
    file_accepts(affixes, file, word) == approved.accepted.has(word) and every mark: Mark {
      file_marks(affixes, file, word, mark) == approved.marks.words_with(mark).has(word)
    }
  }
}

// Callers have to prove that this passes. It stays as a second line of defense, since a wrong file
// could replace the writers' only copy.
fn check(affixes: Affixes, file: Str, approved: Lexicon) {
  proved require holds_exactly(affixes, file, approved)

  if not is_exact(affixes, file, approved) { panic("the packed file has the wrong words or marks") }
}

// This starts from the file's text, so that it covers the writing as well as the packing.
fn is_exact(affixes: Affixes, file: Str, approved: Lexicon) -> Bool {
  claim result == holds_exactly(affixes, file, approved)

  entries = stem_file.parse(affixes, file.bytes) catch _ { return false }
  Lexicon.of(affixes, entries) == approved
}
