// Which marks each word takes from a dictionary's lines, and so which words are accepted.
import ./affixes { Affixes }
import ./dictionary { Entry, is_formed }
import ./flags { Flag }
import ./roles { Mark, Role }
import ./stem_file
import ./words { is_word }

part proofs/marks

// The words that have each mark.
pub data Marks {
  keepcase: Set<Text> = Set(),
  nosuggest: Set<Text> = Set(),
  forbidden: Set<Text> = Set(),
}

pub fn Marks.words_with(self, mark: Mark) -> read Set<Text> {
  match mark {
    :keepcase => @keepcase
    :nosuggest => @nosuggest
    :forbidden => @forbidden
  }
}

pub fn Marks.has_word(self, word: Str) -> Bool {
  @keepcase.has(word) or @nosuggest.has(word) or @forbidden.has(word)
}

spec fn has_stem(entries: [Entry], word: Text) -> Bool {
  any entry in entries { entry.stem == word }
}

// A word takes the roles of the lines whose stem it is, or else of the lines that form it.
pub spec fn takes(affixes: Affixes, entries: [Entry], word: Text, role: Role) -> Bool {
  opaque
  any entry in entries {
    entry.has_role(affixes, role)
      and (entry.stem == word or (not has_stem(entries, word) and entry.makes(affixes, word)))
  }
}

pub spec fn has_mark(affixes: Affixes, entries: [Entry], word: Text, mark: Mark) -> Bool {
  opaque
  takes(affixes, entries, word, :mark(mark))
    and (mark is :forbidden or not takes(affixes, entries, word, :mark(:forbidden)))
}

pub spec fn accepts(affixes: Affixes, entries: [Entry], word: Text) -> Bool {
  opaque
  is_formed(affixes, entries, word)
    and not takes(affixes, entries, word, :mark(:forbidden))
    and not takes(affixes, entries, word, :only_in_compounds)
}

pub fn words_taking(affixes: Affixes, entries: [Entry], role: Role) -> Set<Text> {
  claim every word: Text { result.has(word) == takes(affixes, entries, word, role) }

  flagged = entries.filter(entry => entry.has_role(affixes, role))
  if flagged.is_empty() { return Set() }

  var words = dictionary.expand(affixes, flagged)
  for done, entry in entries {
    invariant every word: Text {
      words.has(word) == (is_formed(affixes, flagged, word) and not has_stem(entries[..done], word))
    }

    words.swap_remove(entry.stem)
  }

  words.extend(flagged.map(entry => entry.stem))
  words
}

pub fn marked_words(affixes: Affixes, entries: [Entry], mark: Mark) -> Set<Text> {
  claim every word: Text { result.has(word) == has_mark(affixes, entries, word, mark) }

  words = words_taking(affixes, entries, :mark(mark))
  if mark is :forbidden { return words }
  words.difference(words_taking(affixes, entries, :mark(:forbidden)))
}

pub fn find(affixes: Affixes, entries: [Entry]) -> Marks {
  claim every word: Text {
    every mark: Mark {
      result.words_with(mark).has(word) == has_mark(affixes, entries, word, mark)
    }
  }

  Marks {
    keepcase: marked_words(affixes, entries, :keepcase),
    nosuggest: marked_words(affixes, entries, :nosuggest),
    forbidden: marked_words(affixes, entries, :forbidden),
  }
}

pub fn accepted_words(affixes: Affixes, entries: [Entry]) -> Set<Text> {
  claim every word: Text { result.has(word) == accepts(affixes, entries, word) }

  var words = dictionary.expand(affixes, entries)
  barred = words_taking(affixes, entries, :mark(:forbidden))
    .union(words_taking(affixes, entries, :only_in_compounds))
  for word in barred {
    invariant every other: Text {
      words.has(other)
        == (is_formed(affixes, entries, other) and (_rest.has(other) or not barred.has(other)))
    }

    words.swap_remove(word)
  }

  words
}

// All that a dictionary says. `compounds` has the stem and the flags of each compound line.
pub data Lexicon { accepted: Set<Text>, marks: Marks, compounds: Map<Text, List<Flag>> }

pub spec fn Lexicon.has_compound(self, entry: Entry) -> Bool {
  @compounds.get(entry.stem) is some(flags) and flags == entry.flags
}

pub spec fn Lexicon.describes(self, affixes: Affixes, entries: [Entry]) -> Bool {
  (every word: Text { @accepted.has(word) == accepts(affixes, entries, word) })
    and (every word: Text {
      every mark: Mark {
        @marks.words_with(mark).has(word) == has_mark(affixes, entries, word, mark)
      }
    })
    and every entry: Entry {
      @has_compound(entry) == (entries.has(entry) and entry.is_compound(affixes))
    }
}

// Says whether the parts agree with each other, and hold only what a dictionary can.
pub spec fn Lexicon.is_sound(self, affixes: Affixes) -> Bool {
  opaque
  (every word in @accepted { is_word(word) })
    and (every word in @marks.keepcase { @accepted.has(word) })
    and (every word in @marks.nosuggest { @accepted.has(word) })
    and (every word in @marks.forbidden { is_word(word) and not @accepted.has(word) })
    and (every stem, _ in @compounds { not @marks.has_word(stem) })
    and every entry: Entry {
      if @has_compound(entry) {
        stem_file.can_write(affixes, entry)
          and entry.is_compound(affixes)
          and @accepted.has(entry.stem) != entry.has_role(affixes, :only_in_compounds)
      }
    }
}

pub fn Lexicon.of(affixes: Affixes, entries: [Entry]) -> Lexicon {
  proved require dictionary.compounds_stand_alone(affixes, entries)
  claim result.describes(affixes, entries)

  var compounds = Map<Text, List<Flag>>()
  for done, entry in entries {
    invariant every other: Entry {
      (compounds.get(other.stem) is some(flags) and flags == other.flags)
        == (entries[..done].has(other) and other.is_compound(affixes))
    }

    proof dictionary.forms_its_stem(affixes, entry)
    if entry.is_compound(affixes) { compounds[entry.stem] = entry.flags }
  }

  Lexicon { accepted: accepted_words(affixes, entries), marks: find(affixes, entries), compounds }
}
