// Applies the writers' request to a dictionary, and checks the new file before anyone can save it.
import ./affixes { Affixes }
import ./dictionary { Entry, accepts }
import ./meaning { accepts_as_listed, file_accepts }
import ./packer
import ./stem_file

pub data Request { add: Set<Text>, remove: Set<Text> }

// Words that the request both adds and removes.
pub data Contradiction { words: List<Text> }

pub data Revision {
  file: Text,
  word_count: Size,
  stem_count: Size,
  added_count: Size,
  removed_count: Size,
  // Words that were to be removed but weren't there, which may be typos.
  not_found: List<Text>,
}

pub fn revise(affixes: Affixes, existing: [Entry], request: Request) -> Revision {
  claim fails == any word in request.add { request.remove.has(word) }
  claim if succeeds {
    every word: Text {
      file_accepts(affixes, result.file, word)
        == ((accepts(affixes, existing, word) or request.add.has(word))
          and not request.remove.has(word))
    }
  }

  // The next run can read the file.
  claim if succeeds { stem_file.parse(affixes, result.file.bytes) succeeds }

  // A word that the request doesn't name keeps its standing, whatever happens to its relatives.
  claim if succeeds {
    every word: Text {
      request.add.has(word)
        or request.remove.has(word)
        or file_accepts(affixes, result.file, word) == accepts(affixes, existing, word)
    }
  }

  if request.add.has_any(request.remove) {
    fail Contradiction { words: request.add.intersection(request.remove).keys() }
  }

  before = dictionary.expand(affixes, existing)
  approved = before.union(request.add).difference(request.remove)
  entries = packer.pack(affixes, approved)
  file = stem_file.format(affixes.style, entries)
  if not is_exact(affixes, file, approved) { panic("the packed file has the wrong words") }

  Revision {
    file,
    word_count: approved.size,
    stem_count: entries.size,
    added_count: request.add.count(word => not before.has(word)),
    removed_count: request.remove.count(word => before.has(word)),
    not_found: request.remove.difference(before).keys(),
  }
}

// This starts from the file's text, so that it covers the writing as well as the packing.
fn is_exact(affixes: Affixes, file: Str, approved: Set<Text>) -> Bool {
  claim result
    == (stem_file.parse(affixes, file.bytes) succeeds
      and every word: Text { file_accepts(affixes, file, word) == approved.has(word) })

  entries = stem_file.parse(affixes, file.bytes) catch _ { return false }
  proof accepts_as_listed(affixes, file, entries)
  dictionary.expand(affixes, entries) == approved
}
