part of marks

// What a sound dictionary says of words is consistent, so it can be written again.
pub proof fn is_sound_if_described(affixes: Affixes, entries: [Entry], lexicon: Lexicon) {
  require lexicon.describes(affixes, entries), dictionary.compounds_stand_alone(affixes, entries)
  require every entry in entries { stem_file.can_write(affixes, entry) }
  claim lexicon.is_sound(affixes)

  dictionary.forms_only_words(affixes, entries)
  prove every word: Text {
    every role: Role {
      if takes(affixes, entries, word, role) { is_formed(affixes, entries, word) }
    }
  } by {
    takes_only_if_formed(affixes, entries, word, role)
  }

  prove every entry in entries {
    if entry.is_compound(affixes) {
      lexicon.accepted.has(entry.stem) != entry.has_role(affixes, :only_in_compounds)
        and not lexicon.marks.has_word(entry.stem)
    }
  } by {
    compound_has_no_marks(affixes, entries, entry)
    prove every mark: Mark { not lexicon.marks.words_with(mark).has(entry.stem) }
  }

  prove every stem, flags in lexicon.compounds { not lexicon.marks.has_word(stem) } by {
    prove lexicon.has_compound(Entry { stem, flags })
  }

  prove every word: Text {
    if takes(affixes, entries, word, :only_in_compounds) { not lexicon.marks.has_word(word) }
  } by {
    is_a_stem_if_only_in_compounds(affixes, entries, word)
  }

  prove every word: Text {
    lexicon.marks.keepcase.has(word) == has_mark(affixes, entries, word, :keepcase)
      and lexicon.marks.nosuggest.has(word) == has_mark(affixes, entries, word, :nosuggest)
      and lexicon.marks.forbidden.has(word) == has_mark(affixes, entries, word, :forbidden)
  }
}

proof fn takes_only_if_formed(affixes: Affixes, entries: [Entry], word: Text, role: Role) {
  require takes(affixes, entries, word, role)
  claim is_formed(affixes, entries, word)

  prove every entry in entries { entry.makes(affixes, entry.stem) } by {
    dictionary.forms_its_stem(affixes, entry)
  }
}

proof fn compound_has_no_marks(affixes: Affixes, entries: [Entry], entry: Entry) {
  require dictionary.compounds_stand_alone(affixes, entries), entries.has(entry)
  require entry.is_compound(affixes), stem_file.are_supported(affixes, entry.flags)
  claim every mark: Mark { not has_mark(affixes, entries, entry.stem, mark) }
  claim accepts(affixes, entries, entry.stem) != entry.has_role(affixes, :only_in_compounds)

  prove every other in entries { other.makes(affixes, other.stem) } by {
    dictionary.forms_its_stem(affixes, other)
  }
}

proof fn is_a_stem_if_only_in_compounds(affixes: Affixes, entries: [Entry], word: Text) {
  require takes(affixes, entries, word, :only_in_compounds)
  require every entry in entries { stem_file.are_supported(affixes, entry.flags) }
  claim any entry in entries { entry.stem == word and entry.is_compound(affixes) }
}

pub proof fn is_described_once(
  affixes: Affixes,
  entries: [Entry],
  first: Lexicon,
  second: Lexicon,
) {
  require first.describes(affixes, entries)
  claim second.describes(affixes, entries) == (first == second)

  if second.describes(affixes, entries) {
    prove first.accepted == second.accepted
    prove every mark: Mark {
      first.marks.words_with(mark) == second.marks.words_with(mark)
    }

    prove first.marks.words_with(:keepcase) == second.marks.words_with(:keepcase)
    prove first.marks.words_with(:nosuggest) == second.marks.words_with(:nosuggest)
    prove first.marks.words_with(:forbidden) == second.marks.words_with(:forbidden)
    prove every stem, flags in first.compounds { second.compounds.get(stem) == flags } by {
      prove first.has_compound(Entry { stem, flags })
    }

    prove every stem, flags in second.compounds { first.compounds.get(stem) == flags } by {
      prove second.has_compound(Entry { stem, flags })
    }

    prove first.compounds == second.compounds
  } else {
    if first == second {
      prove every entry: Entry { first.has_compound(entry) == second.has_compound(entry) }
      prove every word: Text {
        every mark: Mark {
          first.marks.words_with(mark).has(word) == second.marks.words_with(mark).has(word)
        }
      }
    }
  }
}
