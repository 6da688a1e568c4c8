// Turns a set of words into stems and flags.
import ./affixes { Affixes }
import ./choices
import ./cover { Candidate }
import ./dictionary { Entry, Form, is_formed }
import ./flags { Flag }
import ./leads
import ./stem_file { has_writable_flags }

part proofs/packer

// Returns one entry for each chosen stem, in order. They depend only on the rules and the words,
// and not on the order in which the words came.
pub fn pack(affixes: Affixes, take words: List<Text>) -> List<Entry> {
  claim every word: Text { is_formed(affixes, result, word) == (old words).has(word) }
  claim every entry in result {
    (old words).has(entry.stem) and has_writable_flags(affixes, entry)
  }

  approved = numbered(words)
  trim(affixes, approved, choose_lines(affixes, approved))
}

// A word's number is its position in the result.
fn numbered(take words: List<Text>) -> Set<Text> {
  claim every word: Text { result.has(word) == (old words).has(word) }

  words.sort()
  Set.of(words)
}

spec fn are_safe(affixes: Affixes, approved: Set<Text>, entries: [Entry]) -> Bool {
  every entry in entries {
    approved.has(entry.stem)
      and entry.stays_within(affixes, approved)
      and has_writable_flags(affixes, entry)
  }
}

// Says whether the entry forms the word that has this number.
spec fn makes_number(affixes: Affixes, approved: Set<Text>, entry: Entry, number: Int) -> Bool {
  0 <= number < approved.size and entry.makes(affixes, approved.keys()[number])
}

spec fn line_count(affixes: Affixes, approved: Set<Text>, entries: [Entry], number: Int) -> Int {
  entries.count(entry => makes_number(affixes, approved, entry, number))
}

spec fn are_complete(affixes: Affixes, approved: Set<Text>, entries: [Entry]) -> Bool {
  every number in 0..approved.size { line_count(affixes, approved, entries, number) > 0 }
}

fn choose_lines(affixes: Affixes, approved: Set<Text>) -> List<Entry> {
  claim are_safe(affixes, approved, result) and are_complete(affixes, approved, result)

  flags_by_stem = leads.find(affixes, approved)
  entries = approved.keys()
    .flat_map(stem => choices.for_stem(affixes, approved, stem, flags_by_stem.get(stem) else []))
  prove are_safe(affixes, approved, entries)
  prove every stem in approved.keys() {
    any entry in entries { entry.stem == stem }
  }

  candidates = entries.map(entry => candidate_of(affixes, approved, entry))
  chosen = cover.choose(candidates, approved.size).sorted()
  prove every number in 0..approved.size {
    any candidate in candidates { candidate.stem == number }
  }

  prove every number in 0..approved.size {
    any index in chosen { makes_number(affixes, approved, entries[index], number) }
  }

  chosen.map(index => entries[index])
}

fn candidate_of(affixes: Affixes, approved: Set<Text>, entry: Entry) -> Candidate {
  proved require approved.has(entry.stem) and entry.stays_within(affixes, approved)
  claim result.stem < approved.size and approved.keys()[result.stem] == entry.stem
  claim result.words.has(result.stem)
  claim every number in result.words { makes_number(affixes, approved, entry, number) }

  prove Form { word: entry.stem, suffix: none, prefix: none }.comes_from(affixes, entry)
  Candidate {
    stem: number_of(approved, entry.stem),
    words: numbers_formed(affixes, approved, entry),
  }
}

fn number_of(approved: Set<Text>, word: Str) -> Size {
  proved require approved.has(word)
  claim result < approved.size and approved.keys()[result] == word

  approved.position(word) else panic("a safe entry forms only approved words")
}

// The numbers of the entry's words, each once.
fn numbers_formed(affixes: Affixes, approved: Set<Text>, entry: Entry) -> List<Size> {
  proved require entry.stays_within(affixes, approved)
  claim result.all_distinct(number => number)
  claim every number: Size {
    result.has(number) == makes_number(affixes, approved, entry, number)
  }

  var numbers = entry.forms(affixes).map(form => number_of(approved, form.word))
  prove every number: Size {
    numbers.has(number) == makes_number(affixes, approved, entry, number)
  }

  numbers.sort()
  numbers.dedup()
  numbers
}

// Says whether these are the numbers of lines that form each word, and that none is 0.
spec fn are_counted(
  affixes: Affixes,
  approved: Set<Text>,
  entries: [Entry],
  counts: [Int],
) -> Bool {
  counts.size == approved.size and every number, count in counts {
    0 < count and count == line_count(affixes, approved, entries, number)
  }
}

// Drops each line, and then each flag, that only forms words which are formed some other way too.
fn trim(affixes: Affixes, approved: Set<Text>, take entries: List<Entry>) -> List<Entry> {
  proved require are_safe(affixes, approved, entries) and are_complete(affixes, approved, entries)
  claim every word: Text { is_formed(affixes, result, word) == approved.has(word) }
  claim are_safe(affixes, approved, result)

  var line_counts = count_lines(affixes, approved, entries)
  var kept = drop_lines(affixes, approved, edit line_counts, entries)
  for at in 0..kept.size {
    invariant are_safe(affixes, approved, kept)
      and are_counted(affixes, approved, kept, line_counts)

    drop_flags(affixes, approved, edit line_counts, edit kept[at])
  }

  prove every number in 0..approved.size { is_formed(affixes, kept, approved.keys()[number]) }
  kept
}

fn count_lines(affixes: Affixes, approved: Set<Text>, entries: [Entry]) -> List<Int> {
  proved require are_safe(affixes, approved, entries)
  claim result.size == approved.size
  claim every number, count in result { count == line_count(affixes, approved, entries, number) }

  var counts = List.filled(approved.size, 0)
  for done, entry in entries {
    // The counts are right for the lines so far.
    invariant every number, count in counts {
      count == line_count(affixes, approved, entries[..done], number)
    }

    add_to(edit counts, numbers_formed(affixes, approved, entry), 1)
  }

  counts
}

fn drop_lines(
  affixes: Affixes,
  approved: Set<Text>,
  edit line_counts: List<Int>,
  take entries: List<Entry>,
) -> List<Entry> {
  proved require are_safe(affixes, approved, entries)
    and are_counted(affixes, approved, entries, line_counts)
  claim every entry in result { entries.has(entry) }
  claim are_counted(affixes, approved, result, line_counts)

  var kept = List<Entry>()
  for done, entry in take entries {
    invariant line_counts.size == approved.size and every number, count in line_counts {
      0 < count
        and count
          == line_count(affixes, approved, kept, number)
            + line_count(affixes, approved, (old entries)[done..], number)
    }

    if not give_up(edit line_counts, numbers_formed(affixes, approved, entry)) { kept.push(entry) }
  }

  kept
}

// Says whether the counts have lost just the words that the line has, and none has run out.
spec fn gave_up(
  affixes: Affixes,
  approved: Set<Text>,
  was: Entry,
  now: Entry,
  before: [Int],
  after: [Int],
) -> Bool {
  after.size == before.size and every number, count in after {
    count > 0
      and count - Int(makes_number(affixes, approved, now, number))
        == before[number] - Int(makes_number(affixes, approved, was, number))
  }
}

fn drop_flags(
  affixes: Affixes,
  approved: Set<Text>,
  edit line_counts: List<Int>,
  edit entry: Entry,
) {
  proved require entry.stays_within(affixes, approved),
    line_counts.size == approved.size,
    every count in line_counts { count > 0 }
  claim entry.stem == old entry.stem and every flag in entry.flags { (old entry.flags).has(flag) }
  claim entry.stays_within(affixes, approved)
  claim gave_up(affixes, approved, old entry, entry, old line_counts, line_counts)

  if entry.flags.is_empty() { return }

  needed = entry.forms(affixes).filter(form => line_counts[number_of(approved, form.word)] == 1)
  spare = spare_flags(entry.flags, needed)
  if spare.is_empty() { return }

  smaller = Entry { stem: entry.stem, flags: entry.flags.filter(flag => not spare.has(flag)) }
  proof fewer_flags_form_less(affixes, entry, smaller)
  if not give_up(edit line_counts, numbers_lost(affixes, approved, entry, smaller)) {
    panic("a spare flag forms no word that needs it")
  }

  entry = smaller
}

// Goes through the flags from the last, and takes each one that these forms' words can do without.
fn spare_flags(flags: [Flag], forms: [Form]) -> Set<Flag> {
  // For each word, the flags that each of its forms uses.
  var ways = Map<Str, List<List<Str>>>()
  var words_by_flag = Map<Str, List<Str>>()
  for form in forms {
    used = [form.suffix, form.prefix].filter_map(rule => rule?.flag[..])
    for flag in used { words_by_flag.get_or_insert(flag, []).push(form.word) }
    ways.get_or_insert(form.word, []).push(used)
  }

  var spare = Set<Flag>()
  for flag in reverse flags {
    spare.add(flag)
    loses_a_word = (words_by_flag.get(flag) else []).any(
      word => ways[word].all(used => used.any(other => spare.has(other)))
    )
    if loses_a_word { spare.swap_remove(flag) }
  }

  spare
}

fn numbers_lost(affixes: Affixes, approved: Set<Text>, entry: Entry, smaller: Entry) -> List<Size> {
  proved require entry.stays_within(affixes, approved), smaller.stays_within(affixes, approved)
  claim result.all_distinct(number => number)
  claim every number: Size {
    result.has(number)
      == (makes_number(affixes, approved, entry, number)
        and not makes_number(affixes, approved, smaller, number))
  }

  kept = Set.of(numbers_formed(affixes, approved, smaller))
  numbers_formed(affixes, approved, entry).filter(word => not kept.has(word))
}

// Lets a line give up these words if another line forms each of them, and says whether it did.
fn give_up(edit line_counts: List<Int>, words: [Size]) -> Bool {
  proved require words.all_distinct(word => word), every count in line_counts { count > 0 }
  claim line_counts.size == old line_counts.size
  claim every word, count in line_counts {
    count > 0 and count == (old line_counts)[word] - Int(result and words.has(word))
  }

  if words.any(word => line_counts[word] == 1) { return false }
  add_to(edit line_counts, words, -1)
  true
}

fn add_to(edit line_counts: List<Int>, words: [Size], change: Int) {
  proved require words.all_distinct(word => word)
  claim line_counts.size == old line_counts.size
  claim every word, count in line_counts {
    count == (old line_counts)[word] + if words.has(word) { change } else { 0 }
  }

  for word in words { line_counts[word] += change }
}
