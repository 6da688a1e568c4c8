// Applies the writers' request to a dictionary, and checks the new file before anyone can save it.
import ./affixes { Affixes }
import ./dictionary { Entry, is_formed }
import ./meaning { accepts_as_listed, file_accepts, is_valid }
import ./packer
import ./stem_file
import ./words { is_word }

pub type Request { pub readonly add: Set<Text>, pub readonly remove: Set<Text> }
  claim every word in @add { is_word(word) }

pub fn Request.new(take add: Set<Text>, take remove: Set<Text>) -> Request {
  proved require every word in add { is_word(word) }

  Request { add, remove }
}

// Words that the request both adds and removes.
pub data Contradiction { words: List<Text> }

pub data Revision {
  file: Text,
  word_count: Size,
  stem_count: Size,
  added_count: Size,
  removed_count: Size,
  // Words that were to be removed but weren't there, which may be typos.
  not_found: List<Text>,
}

pub fn revise(affixes: Affixes, existing: [Entry], request: Request) -> Revision {
  proved require every entry in existing { is_word(entry.stem) }
  claim fails == any word in request.add { request.remove.has(word) }
  claim if succeeds {
    every word: Text {
      file_accepts(affixes, result.file, word)
        == ((is_formed(affixes, existing, word) or request.add.has(word))
          and not request.remove.has(word))
    }
  }

  // The next run can read the file.
  claim if succeeds { is_valid(affixes, result.file) }

  // A word that the request doesn't name keeps its standing, whatever happens to its relatives.
  claim if succeeds {
    every word: Text {
      request.add.has(word)
        or request.remove.has(word)
        or file_accepts(affixes, result.file, word) == is_formed(affixes, existing, word)
    }
  }

  if request.add.has_any(request.remove) {
    fail Contradiction { words: request.add.intersection(request.remove).keys() }
  }

  before = dictionary.expand(affixes, existing)
  approved = before.union(request.add).difference(request.remove)
  proof dictionary.forms_only_words(affixes, existing)
  entries = packer.pack(affixes, approved)
  file = stem_file.format(affixes, entries)
  proof accepts_as_listed(affixes, file, entries)
  check(affixes, file, approved)

  Revision {
    file,
    word_count: approved.size,
    stem_count: entries.size,
    added_count: request.add.count(word => not before.has(word)),
    removed_count: request.remove.count(word => before.has(word)),
    not_found: request.remove.difference(before).keys(),
  }
}

spec fn holds_exactly(affixes: Affixes, file: Str, approved: Set<Text>) -> Bool {
  is_valid(affixes, file)
    and every word: Text { file_accepts(affixes, file, word) == approved.has(word) }
}

// Callers have to prove that this passes. It stays as a second line of defense, since a wrong file
// could replace the writers' only copy.
fn check(affixes: Affixes, file: Str, approved: Set<Text>) {
  proved require holds_exactly(affixes, file, approved)

  if not is_exact(affixes, file, approved) { panic("the packed file has the wrong words") }
}

// This starts from the file's text, so that it covers the writing as well as the packing.
fn is_exact(affixes: Affixes, file: Str, approved: Set<Text>) -> Bool {
  claim result == holds_exactly(affixes, file, approved)

  entries = stem_file.parse(affixes, file.bytes) catch _ { return false }
  dictionary.expand(affixes, entries) == approved
}
