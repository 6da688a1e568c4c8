// Turns words and their marks into lines, each of which forms only words that have just its marks.
import ./affixes { Affixes }
import ./dictionary { Entry, compounds_stand_alone, is_formed }
import ./flags { Flag }
import ./marks { Lexicon }
import ./packer
import ./roles { Mark }
import ./stem_file { can_write, has_writable_flags }
import ./words

part proofs/layout

// A word that has a mark and needs a line of its own, but can't carry a flag.
pub data Unmarkable { word: Text }

// Says whether each word that the line forms has just the line's marks, and is accepted if the line
// says so.
pub spec fn fits(affixes: Affixes, lexicon: Lexicon, entry: Entry) -> Bool {
  opaque
  can_write(affixes, entry)
    and entry.is_compound(affixes) == lexicon.has_compound(entry)
    and every word: Text {
      if entry.makes(affixes, word) {
        (every mark: Mark {
          lexicon.marks.words_with(mark).has(word) == entry.has_role(affixes, :mark(mark))
        })
          and lexicon.accepted.has(word)
            != (entry.has_role(affixes, :mark(:forbidden))
              or entry.has_role(affixes, :only_in_compounds))
          and (not lexicon.compounds.has(word)
            or (entry.is_compound(affixes) and word == entry.stem))
      }
    }
}

spec fn are_fit(affixes: Affixes, lexicon: Lexicon, entries: [Entry]) -> Bool {
  every entry in entries {
    fits(affixes, lexicon, entry) and not entry.is_compound(affixes)
  }
}

spec fn are_complete(affixes: Affixes, lexicon: Lexicon, entries: [Entry]) -> Bool {
  (every word in lexicon.accepted { is_formed(affixes, entries, word) })
    and (every word in lexicon.marks.forbidden { is_formed(affixes, entries, word) })
    and every entry: Entry { not lexicon.has_compound(entry) or entries.has(entry) }
}

pub spec fn has_unmarkable(lexicon: Lexicon) -> Bool {
  any word: Text { word.bytes.ends_with("\\") and lexicon.marks.has_word(word) }
}

// The rules have to declare each mark that a word has.
pub fn arrange(affixes: Affixes, lexicon: Lexicon) -> List<Entry> {
  proved require lexicon.is_sound(affixes)
  claim if fails { has_unmarkable(lexicon) }
  claim if succeeds {
    every entry in result { can_write(affixes, entry) and fits(affixes, lexicon, entry) }
  }

  claim if succeeds {
    lexicon.describes(affixes, result) and compounds_stand_alone(affixes, result)
  }

  forbidden = forbidden_lines(affixes, lexicon)
  plain = pack_marked(affixes, lexicon, [])
  keepcase = pack_marked(affixes, lexicon, [:keepcase])
  nosuggest = pack_marked(affixes, lexicon, [:nosuggest])
  both = pack_marked(affixes, lexicon, [:keepcase, :nosuggest])
  compounds = compound_lines(affixes, lexicon)

  // Each accepted word is in one of the four packings, or is a compound line's stem.
  prove every word in lexicon.accepted {
    lexicon.compounds.has(word)
      or is_formed(affixes, plain, word)
      or is_formed(affixes, keepcase, word)
      or is_formed(affixes, nosuggest, word)
      or is_formed(affixes, both, word)
  }

  // Citing these keeps the proof quick.
  proof {
    dictionary.joined_lines_form_both(affixes, plain, keepcase)
    dictionary.joined_lines_form_both(affixes, plain + keepcase, nosuggest)
    dictionary.joined_lines_form_both(affixes, plain + keepcase + nosuggest, both)
    dictionary.joined_lines_form_both(affixes, plain + keepcase + nosuggest + both, forbidden)
  }

  others = plain + keepcase + nosuggest + both + forbidden

  spec unsorted = others + compounds
  proof compounds_join_in(affixes, lexicon, others, compounds)
  var entries = others + compounds
  entries.sort_by(entry => entry.stem[..])
  proof order_is_ignored(affixes, lexicon, unsorted, entries)
  proof fitting_lines_read_back(affixes, lexicon, entries)
  entries
}

fn compound_lines(affixes: Affixes, lexicon: Lexicon) -> List<Entry> {
  proved require lexicon.is_sound(affixes)
  claim every entry: Entry { result.has(entry) == lexicon.has_compound(entry) }
  claim every entry in result { fits(affixes, lexicon, entry) }
  claim result.all_distinct(entry => entry.stem)

  entries = lexicon.compounds.map((stem, flags) => Entry { stem, flags })
  prove every entry in entries { fits(affixes, lexicon, entry) } by {
    prove lexicon.has_compound(entry)
    dictionary.forms_only_its_stem(affixes, entry)
  }

  entries
}

fn forbidden_lines(affixes: Affixes, lexicon: Lexicon) -> List<Entry> {
  proved require lexicon.is_sound(affixes)
  claim if fails { has_unmarkable(lexicon) }
  claim if succeeds {
    are_fit(affixes, lexicon, result)
      and every word in lexicon.marks.forbidden { is_formed(affixes, result, word) }
  }

  bare = lexicon.marks.forbidden.keys().map(stem => Entry { stem, flags: [] })
  prove every entry in bare {
    every word: Text { entry.makes(affixes, word) == (word == entry.stem) }
  } by {
    dictionary.forms_only_its_stem(affixes, entry)
  }

  prove every word in lexicon.marks.forbidden { has_just(lexicon, word, [:forbidden]) }
  marked = with_marks(affixes, bare, [:forbidden])
  proof marked_lines_fit(affixes, lexicon, marked, [:forbidden])
  marked
}

// Says whether the word is packed with those that have these marks. A compound line's stem never
// is, so that no other line forms it.
fn is_packed_with(lexicon: Lexicon, word: Str, wanted: [Mark]) -> Bool {
  lexicon.marks.keepcase.has(word) == wanted.has(:keepcase)
    and lexicon.marks.nosuggest.has(word) == wanted.has(:nosuggest)
    and not lexicon.compounds.has(word)
}

// Packs the accepted words that have just these marks, as if there were no others.
fn pack_marked(affixes: Affixes, lexicon: Lexicon, wanted: [Mark]) -> List<Entry> {
  proved require lexicon.is_sound(affixes), not wanted.has(:forbidden)
  claim if fails { has_unmarkable(lexicon) }
  claim if succeeds {
    are_fit(affixes, lexicon, result) and every word in lexicon.accepted {
      if is_packed_with(lexicon, word, wanted) { is_formed(affixes, result, word) }
    }
  }

  group = lexicon.accepted.keys().filter(word => is_packed_with(lexicon, word, wanted))
  prove every word in group { wanted.size == 0 or lexicon.marks.has_word(word) }
  marked = with_marks(affixes, packer.pack(affixes, group), wanted)
  proof marked_lines_fit(affixes, lexicon, marked, wanted)
  marked
}

fn with_marks(affixes: Affixes, take entries: List<Entry>, wanted: [Mark]) -> List<Entry> {
  proved require every entry in entries {
    words.is_word(entry.stem) and has_writable_flags(affixes, entry)
  }

  claim fails == (wanted.size > 0 and any entry in old entries { entry.stem.bytes.ends_with("\\") })
  claim if succeeds {
    (every entry in result { carries(affixes, entry, wanted) }) and every word: Text {
      is_formed(affixes, result, word) == is_formed(affixes, old entries, word)
    }
  }

  if not wanted.is_empty()
      and entries.first_where(entry => not stem_file.can_have_flags(entry.stem)) is some(entry) {
    fail Unmarkable { word: entry.stem }
  }

  if entries.is_empty() { return [] }
  flags = flags_for(affixes, wanted)
  marked = entries.map(entry => Entry { stem: entry.stem, flags: entry.flags + flags })
  prove every at, entry in marked {
    carries(affixes, entry, wanted) and every word: Text {
      entry.makes(affixes, word) == entries[at].makes(affixes, word)
    }
  } by {
    marks_change_no_word(affixes, entries[at], entry, flags, wanted)
  }

  marked
}

fn flags_for(affixes: Affixes, wanted: [Mark]) -> List<Flag> {
  claim stand_for(affixes, result, wanted)

  wanted.map(mark => affixes.flag_for(mark) else panic("a word's marks are declared"))
}
