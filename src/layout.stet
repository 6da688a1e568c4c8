// Turns words and their marks into lines, each of which forms only words that have just its marks.
import ./affixes { Affixes }
import ./dictionary { Entry }
import ./marks { Lexicon }
import ./packer
import ./roles { Mark }
import ./stem_file

// A word that has a mark and needs a line of its own, but can't carry a flag.
pub data Unmarkable { word: Text }

// The rules have to declare each mark that a word has.
pub fn arrange(affixes: Affixes, lexicon: Lexicon) -> List<Entry> {
  var entries = lexicon.marks.forbidden.keys()
    .map(stem => with_marks(affixes, Entry { stem, flags: [] }, [:forbidden]))
  entries += lexicon.compounds.map((stem, flags) => Entry { stem, flags })
  entries += pack_marked(affixes, lexicon, [])
  entries += pack_marked(affixes, lexicon, [:keepcase])
  entries += pack_marked(affixes, lexicon, [:nosuggest])
  entries += pack_marked(affixes, lexicon, [:keepcase, :nosuggest])
  entries.sort_by(entry => entry.stem[..])
  entries
}

// Packs the accepted words that have just these marks, as if there were no others. A compound
// line's stem is left out, so that no other line forms it.
fn pack_marked(affixes: Affixes, lexicon: Lexicon, wanted: [Mark]) -> List<Entry> {
  words = lexicon.accepted.keys().filter(word => {
    lexicon.marks.keepcase.has(word) == wanted.has(:keepcase)
      and lexicon.marks.nosuggest.has(word) == wanted.has(:nosuggest)
      and not lexicon.compounds.has(word)
  })

  packer.pack(affixes, words).map(entry => with_marks(affixes, entry, wanted))
}

fn with_marks(affixes: Affixes, entry: Entry, wanted: [Mark]) -> Entry {
  if not (wanted.is_empty() or stem_file.can_have_flags(entry.stem)) {
    fail Unmarkable { word: entry.stem }
  }

  flags = wanted.map(mark => affixes.flag_for(mark) else panic("a word's marks are declared"))
  Entry { stem: entry.stem, flags: entry.flags + flags }
}
