// The lines that a stem could have without forming a word that isn't approved.
import ./affixes { Affixes }
import ./dictionary { Entry, Form, allows }
import ./flags { Flag }
import ./rule { Rule, Side }
import ./stem_file { has_writable_flags }

part proofs/choices

// `leads` are the flags to choose from. Returns at least one entry, and no lead can be added to any
// of them. There are several if some flags are safe alone but not together: `lock` may take U or S,
// but not both, unless `unlocks` is approved.
pub fn for_stem(affixes: Affixes, approved: Set<Text>, stem: Str, leads: [Flag]) -> List<Entry> {
  proved require approved.has(stem)
  claim result.size > 0
  claim every entry in result { entry.stem == stem and entry.stays_within(affixes, approved) }
  claim every entry in result { has_writable_flags(affixes, entry) }

  flags = safe_flags(affixes, approved, stem, leads)
  proof safe_in_pairs(affixes, approved, Entry { stem, flags: [] })
  if is_safe(affixes, approved, Entry { stem, flags }) { return [Entry { stem, flags }] }

  // A word has at most two affixes, so flags that are safe in pairs are safe all together.
  agree = agreements(affixes, approved, stem, flags)

  // There can be exponentially many such sets. So grow two from each flag, one that favors
  // suffixes and one that favors prefixes. Flags that agree with the same others grow the same two.
  suffixes_first = List
    .filled_by(flags.size, index => index)
    .sorted_by(index => affixes.groups[flags[index]].any(rule => rule.side is :prefix))
  prefixes_first = suffixes_first.reversed()
  var sets = Set<List<Int>>(), seed_rows = Set<List<Bool>>()
  for done, seed in suffixes_first {
    invariant if done == 0 { seed_rows.is_empty() } else { sets.size > 0 }
    invariant every set in sets { all_agree(agree, set) }

    if seed_rows.has(agree[seed]) { continue }
    seed_rows.add(agree[seed])
    sets.add(grow(agree, seed, suffixes_first))
    sets.add(grow(agree, seed, prefixes_first))
  }

  prove every set in sets {
    Entry { stem, flags: set.map(index => flags[index]) }.stays_within(affixes, approved)
  } by {
    safe_in_pairs(affixes, approved, Entry { stem, flags: set.map(index => flags[index]) })
  }

  sets.map(set => Entry { stem, flags: set.map(index => flags[index]) })
}

// Says of each pair of flags whether they're safe together. Two on the same side always are, since
// they never meet on one word.
fn agreements(affixes: Affixes, approved: Set<Text>, stem: Str, flags: [Flag]) -> List<List<Bool>> {
  proved require approved.has(stem),
    every flag in flags {
      Entry { stem, flags: [flag] }.stays_within(affixes, approved)
    }

  claim result.size == flags.size and every row in result { row.size == flags.size }
  claim every a, row in result {
    every b, cell in row {
      cell == is_safe_pair(affixes, approved, stem, flags[a], flags[b])
    }
  }

  sides = flags.map(flag => only_side(affixes, flag))
  List.filled_by(flags.size, a => List.filled_by(flags.size, b => {
    if sides[a] is some(side) and sides[b] == side {
      proof safe_on_one_side(affixes, approved, stem, flags[a], flags[b], side)
      return true
    }

    is_safe(affixes, approved, Entry { stem, flags: [flags[a], flags[b]] })
  }))
}

// Returns none if the flag has both prefixes and suffixes.
fn only_side(affixes: Affixes, flag: Flag) -> Side? {
  claim if result is some(side) { is_on_side(affixes, flag, side) }

  rules = affixes.groups[flag]
  if rules.all(rule => rule.side is :suffix) { return :suffix }
  if rules.all(rule => rule.side is :prefix) { :prefix } else { none }
}

// This stops at the first word that isn't approved, since a group may have thousands more.
fn is_safe(affixes: Affixes, approved: Set<Text>, entry: Entry) -> Bool {
  proved require approved.has(entry.stem)
  claim result == entry.stays_within(affixes, approved)

  var suffixed = List<Text>()
  for at, flag in entry.flags {
    rules = affixes.groups.get(flag) else continue
    for index, rule in rules {
      // `suffixed` has just the words so far that a prefix could go on.
      invariant every base in suffixed { takes_prefixes(affixes, entry, base) }
      invariant every tried: Rule {
        if allows(affixes, entry.flags[..at], tried) or rules[..index].has(tried) {
          has_passed(approved, entry.stem, suffixed, tried)
        }
      }

      word = rule.apply(entry.stem) else continue
      prove Form {
        word,
        suffix: if rule.side is :suffix { rule } else { none },
        prefix: if rule.side is :prefix { rule } else { none },
      }.comes_from(affixes, entry)

      if not approved.has(word) { return false }
      if rule.side is :suffix and rule.combines { suffixed.push(word) }
    }
  }

  proof safe_once_joined(affixes, approved, entry, suffixed)
  prefixes = dictionary.combining_prefixes(affixes, entry.flags)
  suffixed.all(
    base => prefixes.all(rule => rule.apply(base) is not some(word) or approved.has(word))
  )
}

// The leads that are safe alone, in order.
fn safe_flags(affixes: Affixes, approved: Set<Text>, stem: Str, leads: [Flag]) -> List<Flag> {
  require every flag in leads { affixes.groups.has(flag) }
  proved require approved.has(stem)
  claim has_writable_flags(affixes, Entry { stem, flags: result })
  claim every flag in result {
    Entry { stem, flags: [flag] }.stays_within(affixes, approved)
  }

  if not stem_file.can_have_flags(stem) { return [] }
  leads.filter(flag => is_safe(affixes, approved, Entry { stem, flags: [flag] })).sorted()
}

spec fn all_agree(agree: [List<Bool>], set: [Int]) -> Bool {
  every a in set {
    0 <= a < agree.size and every b in set { a == b or agrees(agree, a, b) or agrees(agree, b, a) }
  }
}

spec fn agrees(agree: [List<Bool>], a: Int, b: Int) -> Bool {
  0 <= a < agree.size and 0 <= b < agree[a].size and agree[a][b]
}

// Starts from the seed, and takes each flag in turn that agrees with those already taken.
fn grow(agree: [List<Bool>], seed: Int, order: [Int]) -> List<Int> {
  proved require 0 <= seed < agree.size, every next in order { 0 <= next < agree.size }
  proved require every row in agree { row.size == agree.size }
  claim all_agree(agree, result)

  var taken: List<Int> = [seed]
  for next in order {
    // Each flag was tested against all that were taken before it.
    invariant all_agree(agree, taken)

    if next != seed and taken.all(other => agree[next][other]) { taken.push(next) }
  }

  taken.sorted()
}
