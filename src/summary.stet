// What `pack` tells the writers once it has printed or saved the new dictionary.
import ./revision { Revision }

// Returns the warnings, a sync's removed words and the counts, with no newline at the end.
// `damage` is the old dictionary's warning, since the new one won't show that words were lost.
pub fn describe(revised: Revision, damage: Text?) -> Text {
  var text = ""
  if damage is some(message) { text.add(warning(message)) }
  for word in revised.not_found {
    text.add(warning("{word} wasn't in the dictionary, so it wasn't removed"))
  }

  for word in revised.not_marked {
    text.add(warning("{word} had no marks, so it wasn't unmarked"))
  }

  for word in revised.removed_words { text.add("removed {word}\n") }

  words = revised.word_count.with_noun("word", "words")
  stems = revised.stem_count.with_noun("stem", "stems")
  (added, removed) = (revised.added_count.with_commas(), revised.removed_count.with_commas())
  text.add("{words} in {stems} ({added} added, {removed} removed)")
  text
}

fn warning(message: Str) -> Text { "affixpack: warning: {message}\n" }
