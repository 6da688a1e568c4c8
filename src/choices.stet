// The lines that a stem could have without forming a word that isn't approved.
import ./affixes { Affixes }
import ./dictionary { Entry }
import ./flags { Flag }
import ./rule { Rule }
import ./stem_file

// Returns at least one entry, and no flag can be added to any of them. There are several if some
// flags are safe alone but not together: `lock` may take U or S, but not both, unless `unlocks` is
// approved.
pub fn for_stem(affixes: Affixes, approved: Set<Text>, stem: Str) -> List<Entry> {
  flags = useful_flags(affixes, approved, stem)
  if is_safe(affixes, approved, Entry { stem, flags }) { return [Entry { stem, flags }] }

  // A word has at most two affixes, so flags that are safe in pairs are safe all together.
  agree = flags.map(first => flags.map(second => {
    is_safe(affixes, approved, Entry { stem, flags: [first, second] })
  }))

  // There can be exponentially many such sets. So grow two from each flag, one that favors
  // suffixes and one that favors prefixes.
  suffixes_first = List
    .filled_by(flags.size, index => index)
    .sorted_by(index => affixes.groups[flags[index]].any(rule => rule.side is :prefix))
  prefixes_first = suffixes_first.reversed()
  var sets = Set<List<Int>>()
  for seed in suffixes_first {
    sets.add(grow(agree, seed, suffixes_first))
    sets.add(grow(agree, seed, prefixes_first))
  }

  sets.map(set => Entry { stem, flags: set.map(index => flags[index]) })
}

fn is_safe(affixes: Affixes, approved: Set<Text>, entry: Entry) -> Bool {
  entry.forms(affixes).all(form => approved.has(form.word))
}

// The flags that are safe alone and form some other word, in order.
fn useful_flags(affixes: Affixes, approved: Set<Text>, stem: Str) -> List<Flag> {
  if not stem_file.can_have_flags(stem) { return [] }

  var flags = List<Flag>()
  for flag, rules in affixes.groups {
    // Most flags fail at the first rule that applies, so this spares listing all their forms.
    if first_new_word(rules, stem) is some(word)
        and approved.has(word)
        and is_safe(affixes, approved, Entry { stem, flags: [flag] }) {
      flags.push(flag)
    }
  }

  flags.sorted()
}

fn first_new_word(rules: [Rule], stem: Str) -> Text? {
  for rule in rules {
    if rule.apply(stem) is some(word) and word != stem { return word }
  }

  none
}

// Starts from the seed, and takes each flag in turn that agrees with those already taken.
fn grow(agree: [List<Bool>], seed: Int, order: [Int]) -> List<Int> {
  var taken: List<Int> = [seed]
  for next in order {
    if next != seed and taken.all(other => agree[next][other]) { taken.push(next) }
  }

  taken.sorted()
}
