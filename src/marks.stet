// Which marks each word takes from a dictionary's lines, and so which words are accepted.
import ./affixes { Affixes }
import ./dictionary { Entry, is_formed }
import ./flags { Flag }
import ./roles { Mark, Role }

// The words that have each mark.
pub data Marks {
  keepcase: Set<Text> = Set(),
  nosuggest: Set<Text> = Set(),
  forbidden: Set<Text> = Set(),
}

pub fn Marks.words_with(self, mark: Mark) -> read Set<Text> {
  match mark {
    :keepcase => @keepcase
    :nosuggest => @nosuggest
    :forbidden => @forbidden
  }
}

pub fn Marks.has_word(self, word: Str) -> Bool {
  @keepcase.has(word) or @nosuggest.has(word) or @forbidden.has(word)
}

// A word takes the roles of the lines whose stem it is, or else of the lines that form it.
pub spec fn takes(affixes: Affixes, entries: [Entry], word: Text, role: Role) -> Bool {
  is_stem = any entry in entries { entry.stem == word }
  any entry in entries {
    entry.has_role(affixes, role)
      and (entry.stem == word or (not is_stem and entry.makes(affixes, word)))
  }
}

pub spec fn has_mark(affixes: Affixes, entries: [Entry], word: Text, mark: Mark) -> Bool {
  takes(affixes, entries, word, :mark(mark))
    and (mark is :forbidden or not takes(affixes, entries, word, :mark(:forbidden)))
}

pub spec fn accepts(affixes: Affixes, entries: [Entry], word: Text) -> Bool {
  is_formed(affixes, entries, word)
    and not takes(affixes, entries, word, :mark(:forbidden))
    and not takes(affixes, entries, word, :only_in_compounds)
}

pub fn words_taking(affixes: Affixes, entries: [Entry], role: Role) -> Set<Text> {
  claim every word: Text { result.has(word) == takes(affixes, entries, word, role) }

  flagged = entries.filter(entry => entry.has_role(affixes, role))
  if flagged.is_empty() { return Set() }

  var words = dictionary.expand(affixes, flagged)
  for entry in entries { words.swap_remove(entry.stem) }
  for entry in flagged { words.add(entry.stem) }
  words
}

pub fn marked_words(affixes: Affixes, entries: [Entry], mark: Mark) -> Set<Text> {
  claim every word: Text { result.has(word) == has_mark(affixes, entries, word, mark) }

  words = words_taking(affixes, entries, :mark(mark))
  if mark is :forbidden { return words }
  words.difference(words_taking(affixes, entries, :mark(:forbidden)))
}

pub fn find(affixes: Affixes, entries: [Entry]) -> Marks {
  claim every word: Text {
    every mark: Mark {
      result.words_with(mark).has(word) == has_mark(affixes, entries, word, mark)
    }
  }

  Marks {
    keepcase: marked_words(affixes, entries, :keepcase),
    nosuggest: marked_words(affixes, entries, :nosuggest),
    forbidden: marked_words(affixes, entries, :forbidden),
  }
}

pub fn accepted_words(affixes: Affixes, entries: [Entry]) -> Set<Text> {
  claim every word: Text { result.has(word) == accepts(affixes, entries, word) }

  var words = dictionary.expand(affixes, entries)
  words.remove_all(words_taking(affixes, entries, :mark(:forbidden)))
  words.remove_all(words_taking(affixes, entries, :only_in_compounds))
  words
}

// All that a dictionary says. `compounds` has the stem and the flags of each compound line.
pub data Lexicon { accepted: Set<Text>, marks: Marks, compounds: Map<Text, List<Flag>> }

pub fn Lexicon.of(affixes: Affixes, entries: [Entry]) -> Lexicon {
  var compounds = Map<Text, List<Flag>>()
  for entry in entries {
    if entry.is_compound(affixes) { compounds[entry.stem] = entry.flags }
  }

  Lexicon { accepted: accepted_words(affixes, entries), marks: find(affixes, entries), compounds }
}
