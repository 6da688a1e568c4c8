part of revision

proof fn stays_sound(affixes: Affixes, request: Request, before: Lexicon, after: Lexicon) {
  require before.is_sound(affixes), request.leads_to(before, after)
  require request.is_allowed(affixes, before),
    every word in request.add { not request.remove.has(word) }
  claim after.is_sound(affixes)

  prove every word: Text {
    after.marks.keepcase.has(word) == after.marks.words_with(:keepcase).has(word)
      and after.marks.nosuggest.has(word) == after.marks.words_with(:nosuggest).has(word)
      and after.marks.forbidden.has(word) == after.marks.words_with(:forbidden).has(word)
  }

  prove every word in after.marks.keepcase { after.accepted.has(word) }
  prove every word in after.marks.nosuggest { after.accepted.has(word) }
  prove every word in after.marks.forbidden { is_word(word) and not after.accepted.has(word) }
  prove every stem, _ in after.compounds {
    not after.marks.has_word(stem) and after.accepted.has(stem) == before.accepted.has(stem)
  }

  prove every entry: Entry { after.has_compound(entry) == before.has_compound(entry) }
}

proof fn fitting_lines_split(affixes: Affixes, file: [u8], entries: [Entry], lexicon: Lexicon) {
  require meaning.lists(affixes.style, file, entries), lexicon.describes(affixes, entries)
  require every entry in entries { layout.fits(affixes, lexicon, entry) }
  claim meaning.splits_by_marks(affixes, file)

  accepts_as_listed(affixes, file, entries)
  prove every entry in entries {
    every word: Text {
      every mark: Mark {
        if entry.makes(affixes, word) {
          file_marks(affixes, file, word, mark) == entry.has_role(affixes, :mark(mark))
        }
      }
    }
  }
}
