// Applies the writers' request to a dictionary, and checks the new file before anyone can save it.
import ./affixes { Affixes }
import ./dictionary { Entry }
import ./layout
import ./marks { Lexicon, Marks, accepts, has_mark }
import ./meaning { accepts_as_listed, file_accepts, file_marks, has_line, is_valid }
import ./roles { Mark }
import ./stem_file
import ./words { is_word }

part proofs/revision

// `give` has the words to mark. Those to forbid are in `remove` too, and the others in `add`.
// A sync also removes every word that isn't in `add`.
pub type Request {
  pub readonly add: Set<Text>,
  pub readonly remove: Set<Text>,
  pub readonly give: Marks = Marks {},
  pub readonly unmark: Set<Text> = Set(),
  pub readonly is_sync: Bool = false,
}
  claim every word in @add { is_word(word) }
  claim every word in @give.keepcase { @add.has(word) }
  claim every word in @give.nosuggest { @add.has(word) }
  claim every word in @give.forbidden { @remove.has(word) and is_word(word) }

pub fn Request.new(
  take add: Set<Text>,
  take remove: Set<Text>,
  take give: Marks,
  take unmark: Set<Text>,
  is_sync: Bool = false,
) -> Request {
  proved require every word: Text {
    if add.has(word) or give.has_word(word) { is_word(word) }
  }

  Request {
    add: add.union(give.keepcase).union(give.nosuggest),
    remove: remove.union(give.forbidden),
    give,
    unmark,
    is_sync,
  }
}

pub spec fn Request.removes(self, word: Text) -> Bool {
  @remove.has(word) or (@is_sync and not @add.has(word))
}

// Says whether the word should have the mark afterward, given whether it had it before.
pub spec fn Request.leaves_marked(self, word: Text, mark: Mark, had_it: Bool) -> Bool {
  @give.words_with(mark).has(word)
    or (had_it and not @unmark.has(word) and (mark is :forbidden or not @removes(word)))
}

spec fn Request.names(self, word: Text) -> Bool {
  @add.has(word) or @removes(word) or @unmark.has(word)
}

// Says whether no word that stays forbidden is added, each compound line can stay as it is, and
// each mark that's given can be written.
spec fn Request.is_allowed(self, affixes: Affixes, before: Lexicon) -> Bool {
  (every word in before.marks.forbidden { @unmark.has(word) or not @add.has(word) })
    and (every stem, _ in before.compounds {
      not (@remove.has(stem) or @give.has_word(stem))
        and if before.accepted.has(stem) { not @removes(stem) } else { not @add.has(stem) }
    })
    and every mark: Mark { can_mark(affixes, @give.words_with(mark), mark) }
}

// Words that the request both adds and removes.
pub data Contradiction { words: List<Text> }

// Any other reason why the request can't be met. The message names the word.
pub data Refusal { message: Text }

pub data Revision {
  file: Text,
  word_count: Size,
  stem_count: Size,
  added_count: Size,
  removed_count: Size,
  // For a sync, the words that `removed_count` counts, in order. It's empty for other requests,
  // which name their own.
  removed_words: List<Text>,
  // Words that were to be removed but weren't there, which may be typos.
  not_found: List<Text>,
  // The same, for words that were to be unmarked but had no marks.
  not_marked: List<Text>,
}

pub fn revise(affixes: Affixes, existing: [Entry], request: Request) -> Revision {
  proved require stem_file.are_valid(affixes, existing)
  spec is_sound = request.is_allowed(affixes, Lexicon.of(affixes, existing))
    and every word in request.add { not request.remove.has(word) }

  // 1. When it succeeds. A sound request is only refused if a word that can't carry a flag has a
  // mark to keep.
  claim if succeeds { is_sound }
  claim if fails and is_sound {
    any word: Text {
      word.bytes.ends_with("\\") and any mark: Mark {
        request.leaves_marked(word, mark, has_mark(affixes, existing, word, mark))
      }
    }
  }

  // 2. What the new file says. These three define it: its words, their marks, and its compound
  // lines, which are the old ones flag for flag.
  claim if succeeds {
    every word: Text {
      file_accepts(affixes, result.file, word)
        == ((accepts(affixes, existing, word) or request.add.has(word))
          and not request.removes(word))
    }
  }

  claim if succeeds {
    every word: Text {
      every mark: Mark {
        file_marks(affixes, result.file, word, mark)
          == request.leaves_marked(word, mark, has_mark(affixes, existing, word, mark))
      }
    }
  }

  claim if succeeds {
    every entry: Entry {
      if entry.is_compound(affixes) {
        has_line(affixes.style, result.file, entry) == existing.has(entry)
      }
    }
  }

  // 3. How it's written. The next run can read it, and no line mixes words with different marks.
  claim if succeeds { is_valid(affixes, result.file) }
  claim if succeeds { meaning.splits_by_marks(affixes, result.file) }

  // 4. What's reported. No word goes unreported in a sync, and none is reported that didn't go.
  claim if succeeds and request.is_sync {
    result.removed_words.size == result.removed_count and every word: Text {
      result.removed_words.has(word)
        == (accepts(affixes, existing, word) and not file_accepts(affixes, result.file, word))
    }
  }

  // 5. What follows from 1 and 2. These four stay because they check `removes` and `leaves_marked`
  // from outside: a slip that the code shared with either would still pass the claims above.
  //
  // A sync leaves just the words on the list, whatever was there before.
  claim if succeeds and request.is_sync {
    every word: Text {
      file_accepts(affixes, result.file, word) == request.add.has(word)
    }
  }

  // A word that's added loses no mark, unless it's unmarked too.
  claim if succeeds {
    every word in request.add {
      every mark: Mark {
        if has_mark(affixes, existing, word, mark) and not request.unmark.has(word) {
          file_marks(affixes, result.file, word, mark)
        }
      }
    }
  }

  // A word that the request doesn't name keeps its standing, whatever happens to its relatives.
  claim if succeeds {
    every word: Text {
      request.names(word)
        or (file_accepts(affixes, result.file, word) == accepts(affixes, existing, word)
          and every mark: Mark {
            file_marks(affixes, result.file, word, mark) == has_mark(affixes, existing, word, mark)
          })
    }
  }

  // A forbidden word is never approved again by accident.
  claim if succeeds {
    every word: Text {
      if has_mark(affixes, existing, word, :forbidden) and not request.unmark.has(word) {
        file_marks(affixes, result.file, word, :forbidden)
          and not file_accepts(affixes, result.file, word)
      }
    }
  }

  request.check_consistent()
  before = Lexicon.of(affixes, existing)
  if request.refusal(affixes, before) is some(message) { fail Refusal { message } }

  after = request.applied_to(before)
  proof marks.is_sound_if_described(affixes, existing, before)
  proof stays_sound(affixes, request, before, after)
  (file, stem_count) = write(affixes, after)
  request.tally(before, after, file, stem_count)
}

fn Request.check_consistent(self) {
  claim succeeds == every word in @add { not @remove.has(word) }

  if @add.has_any(@remove) {
    fail Contradiction { words: @add.intersection(@remove).keys() }
  }
}

// Says why the request can't be met, or returns none if it can.
fn Request.refusal(self, affixes: Affixes, before: Lexicon) -> Text? {
  claim (result is none) == @is_allowed(affixes, before)

  if before.marks.forbidden.intersection(@add).difference(@unmark).keys().first() is some(word) {
    return "can't add {word}, as it's forbidden. Use --unmark to allow it again"
  }

  for stem, _ in before.compounds {
    if @remove.has(stem) or @give.has_word(stem) {
      return "can't remove or mark {stem}, as it has compound flags"
    }

    if @add.has(stem) and not before.accepted.has(stem) {
      return "can't add {stem}, as it's only allowed in compounds"
    }

    if @is_sync and before.accepted.has(stem) and not @add.has(stem) {
      return "can't remove {stem}, as it has compound flags. Put it on a list for --sync"
    }
  }

  for mark in Mark.all {
    if marking_refusal(affixes, @give.words_with(mark), mark) is some(message) { return message }
  }

  none
}

spec fn can_mark(affixes: Affixes, words: Set<Text>, mark: Mark) -> Bool {
  opaque
  every word in words { affixes.declares(mark) and not word.bytes.ends_with("\\") }
}

fn marking_refusal(affixes: Affixes, words: Set<Text>, mark: Mark) -> Text? {
  claim (result is none) == can_mark(affixes, words, mark)

  is_declared = affixes.flag_for(mark) is not none
  for word in words {
    if not is_declared {
      return "can't mark {word}, as the rules have no {mark.setting} line with a flag of its own"
    }

    if not stem_file.can_have_flags(word) {
      return "can't mark {word}, as a word that ends with a backslash can't carry a flag"
    }
  }

  none
}

spec fn Request.leads_to(self, before: Lexicon, after: Lexicon) -> Bool {
  identical(after.compounds, before.compounds)
    and (every word: Text {
      after.accepted.has(word)
        == ((before.accepted.has(word) or @add.has(word)) and not @removes(word))
    })
    and every word: Text {
      every mark: Mark {
        after.marks.words_with(mark).has(word)
          == @leaves_marked(word, mark, before.marks.words_with(mark).has(word))
      }
    }
}

fn Request.applied_to(self, before: Lexicon) -> Lexicon {
  claim @leads_to(before, result)

  (had, give) = (before.marks, @give)
  Lexicon {
    accepted: @survivors(before.accepted.union(@add)),
    marks: Marks {
      keepcase: @survivors(had.keepcase.difference(@unmark)).union(give.keepcase),
      nosuggest: @survivors(had.nosuggest.difference(@unmark)).union(give.nosuggest),
      forbidden: had.forbidden.difference(@unmark).union(give.forbidden),
    },
    compounds: before.compounds,
  }
}

fn Request.survivors(self, words: Set<Text>) -> Set<Text> {
  claim every word: Text { result.has(word) == (words.has(word) and not @removes(word)) }

  left = words.difference(@remove)
  if @is_sync { left.intersection(@add) } else { left }
}

// Packs the words, and returns the checked file and its number of stems.
fn write(affixes: Affixes, approved: Lexicon) -> (Text, Size) {
  proved require approved.is_sound(affixes)
  claim if fails { layout.has_unmarkable(approved) }
  claim if succeeds {
    holds_exactly(affixes, result.0, approved) and meaning.splits_by_marks(affixes, result.0)
  }

  entries = layout.arrange(affixes, approved) catch stuck {
    fail Refusal {
      message: "{stuck.word} would lose its marks, as it needs a line but can't carry a flag. "
        + "Use --unmark to clear them",
    }
  }

  file = stem_file.format(affixes, entries)
  proof meaning.valid_as_listed(affixes, file, entries)
  proof fitting_lines_split(affixes, file, entries, approved)
  check(affixes, file, approved)
  (file, entries.size)
}

spec fn holds_exactly(affixes: Affixes, file: Str, approved: Lexicon) -> Bool {
  is_valid(affixes, file) and any entries: List<Entry> {
    meaning.lists(affixes.style, file, entries) and approved.describes(affixes, entries)
  }
}

// Callers have to prove that this passes. It stays as a second line of defense, since a wrong file
// could replace the writers' only copy.
fn check(affixes: Affixes, file: Str, approved: Lexicon) {
  proved require holds_exactly(affixes, file, approved)

  if not is_exact(affixes, file, approved) { panic("the packed file has the wrong words or marks") }
}

// This starts from the file's text, so that it covers the writing as well as the packing.
fn is_exact(affixes: Affixes, file: Str, approved: Lexicon) -> Bool {
  claim result == holds_exactly(affixes, file, approved)

  entries = stem_file.parse(affixes, file.bytes) catch _ { return false }
  found = Lexicon.of(affixes, entries)
  proof marks.is_described_once(affixes, entries, found, approved)
  found == approved
}

// Counts what the request changed, and lists the words that it named in vain.
fn Request.tally(
  self,
  before: Lexicon,
  after: Lexicon,
  take file: Text,
  stem_count: Size,
) -> Revision {
  proved require @leads_to(before, after), every word in @add { not @remove.has(word) }
  claim result.file == old file
  claim if @is_sync {
    result.removed_words.size == result.removed_count and every word: Text {
      result.removed_words.has(word) == (before.accepted.has(word) and not after.accepted.has(word))
    }
  }

  removed = if @is_sync {
    before.accepted.difference(@add)
  } else {
    @remove.intersection(before.accepted)
  }

  Revision {
    file,
    word_count: after.accepted.size,
    stem_count,
    added_count: @add.count(word => not before.accepted.has(word)),
    removed_count: removed.size,
    removed_words: if @is_sync { removed.keys().sorted() } else { [] },
    not_found: @remove.difference(before.accepted).difference(@give.forbidden).keys(),
    not_marked: @unmark.keys().filter(word => not before.marks.has_word(word)),
  }
}
