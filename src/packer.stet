// Turns a set of words into stems and flags.
import ./affixes { Affixes }
import ./choices
import ./cover { Candidate }
import ./dictionary { Entry }

// Returns one entry for each chosen stem, in order. They depend only on the rules and the words,
// and not on the order in which the words came.
pub fn pack(affixes: Affixes, words: Set<Text>) -> List<Entry> {
  // A word's number is its position here.
  approved = Set.of(words.keys().sorted())
  var entries = List<Entry>(), candidates = List<Candidate>()
  for stem in approved {
    for entry in choices.for_stem(affixes, approved, stem) {
      candidates.push(Candidate {
        stem: number_of(approved, stem),
        words: numbers_formed(affixes, approved, entry),
      })

      entries.push(entry)
    }
  }

  chosen = cover.choose(candidates, approved.size).sorted()
  trim(affixes, approved, chosen.map(index => entries[index]))
}

fn number_of(approved: Set<Text>, word: Str) -> Size {
  approved.position(word) else panic("a safe entry forms only approved words")
}

// The numbers of the entry's words, each once.
fn numbers_formed(affixes: Affixes, approved: Set<Text>, entry: Entry) -> List<Size> {
  var numbers = entry.forms(affixes).map(form => number_of(approved, form.word))
  numbers.sort()
  numbers.dedup()
  numbers
}

// Drops each line, and then each flag, that only forms words which are formed some other way too.
fn trim(affixes: Affixes, approved: Set<Text>, take entries: List<Entry>) -> List<Entry> {
  var line_counts = List.filled(approved.size, 0)
  for entry in entries {
    for word in numbers_formed(affixes, approved, entry) { line_counts[word] += 1 }
  }

  entries.retain(entry => not give_up(edit line_counts, numbers_formed(affixes, approved, entry)))
  for edit entry in entries {
    for at in reverse 0..entry.flags.size {
      var smaller = copy entry
      _ = smaller.flags.remove(at)
      kept = Set.of(numbers_formed(affixes, approved, smaller))
      lost = numbers_formed(affixes, approved, entry).filter(word => not kept.has(word))
      if give_up(edit line_counts, lost) { entry = smaller }
    }
  }

  entries
}

// Lets a line give up these words if another line forms each of them, and says whether it did.
fn give_up(edit line_counts: List<Int>, words: [Size]) -> Bool {
  if words.any(word => line_counts[word] == 1) { return false }
  for word in words { line_counts[word] -= 1 }
  true
}
