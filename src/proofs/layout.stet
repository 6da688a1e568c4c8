part of layout

spec fn stand_for(affixes: Affixes, flags: [Flag], wanted: [Mark]) -> Bool {
  flags.size == wanted.size
    and every at, flag in flags { affixes.roles.get(flag) == :mark(wanted[at]) }
}

// Says whether the line has affix flags and just these marks.
spec fn carries(affixes: Affixes, entry: Entry, wanted: [Mark]) -> Bool {
  opaque
  can_write(affixes, entry)
    and not entry.is_compound(affixes)
    and every mark: Mark { entry.has_role(affixes, :mark(mark)) == wanted.has(mark) }
}

spec fn has_just(lexicon: Lexicon, word: Text, wanted: [Mark]) -> Bool {
  opaque
  (every mark: Mark { lexicon.marks.words_with(mark).has(word) == wanted.has(mark) })
    and lexicon.accepted.has(word) != wanted.has(:forbidden)
    and not lexicon.compounds.has(word)
}

proof fn marks_change_no_word(
  affixes: Affixes,
  bare: Entry,
  marked: Entry,
  flags: [Flag],
  wanted: [Mark],
) {
  require words.is_word(bare.stem),
    has_writable_flags(affixes, bare),
    stand_for(affixes, flags, wanted)
  require marked.stem == bare.stem, marked.flags == bare.flags + flags
  require wanted.size == 0 or not bare.stem.bytes.ends_with("\\")
  claim carries(affixes, marked, wanted)
  claim every word: Text { marked.makes(affixes, word) == bare.makes(affixes, word) }

  prove every flag in bare.flags { not affixes.roles.has(flag) }
}

proof fn marked_lines_fit(affixes: Affixes, lexicon: Lexicon, entries: [Entry], wanted: [Mark]) {
  require every entry in entries { carries(affixes, entry, wanted) }
  require every word: Text {
    if is_formed(affixes, entries, word) { has_just(lexicon, word, wanted) }
  }

  claim are_fit(affixes, lexicon, entries)

  prove every entry in entries {
    fits(affixes, lexicon, entry) and not entry.is_compound(affixes)
  } by {
    dictionary.forms_its_stem(affixes, entry)
  }
}

spec fn are_right(affixes: Affixes, lexicon: Lexicon, entries: [Entry]) -> Bool {
  (every entry in entries { fits(affixes, lexicon, entry) })
    and are_complete(affixes, lexicon, entries)
    and compounds_stand_alone(affixes, entries)
}

proof fn compounds_join_in(
  affixes: Affixes,
  lexicon: Lexicon,
  others: [Entry],
  compounds: [Entry],
) {
  require are_fit(affixes, lexicon, others), compounds.all_distinct(entry => entry.stem)
  require every entry: Entry { compounds.has(entry) == lexicon.has_compound(entry) }
  require every entry in compounds { fits(affixes, lexicon, entry) }
  require every word: Text {
    if lexicon.accepted.has(word) or lexicon.marks.forbidden.has(word) {
      lexicon.compounds.has(word) or is_formed(affixes, others, word)
    }
  }

  claim are_right(affixes, lexicon, others + compounds)

  prove every stem, flags in lexicon.compounds { is_formed(affixes, compounds, stem) } by {
    dictionary.forms_its_stem(affixes, Entry { stem, flags })
  }
}

proof fn order_is_ignored(affixes: Affixes, lexicon: Lexicon, before: [Entry], after: [Entry]) {
  require is_permutation(after, before), are_right(affixes, lexicon, before)
  claim are_right(affixes, lexicon, after)
}

// If each line forms only words that have just its marks, it can't matter which lines count.
proof fn fitting_lines_read_back(affixes: Affixes, lexicon: Lexicon, entries: [Entry]) {
  require every entry in entries { fits(affixes, lexicon, entry) }
  require lexicon.is_sound(affixes), are_complete(affixes, lexicon, entries)
  claim lexicon.describes(affixes, entries)
  claim every entry in entries { can_write(affixes, entry) }

  prove every entry in entries { entry.makes(affixes, entry.stem) } by {
    dictionary.forms_its_stem(affixes, entry)
  }

  prove every word: Text {
    every mark: Mark {
      marks.takes(affixes, entries, word, :mark(mark)) == lexicon.marks.words_with(mark).has(word)
    }
  }

  prove every word: Text {
    lexicon.accepted.has(word) == marks.accepts(affixes, entries, word)
  }
}
