// Finds the flags that are worth trying on each word. Trying every rule on every word would take
// minutes in a language with thousands of rules, so this takes affixes off the words instead.
import ./affixes { Affixes }
import ./flags { Flag }
import ./rule { Rule, Side }

// One side's rules, by what they add and then by what they strip. `sizes` are those of the former.
data Index { side: Side, rules: Map<Text, Map<Text, List<Rule>>>, sizes: Set<Int> }

// Gives each approved word the flags that have a rule which turns it into another one. A word that
// has no such flag is left out.
pub fn find(affixes: Affixes, approved: Set<Text>) -> Map<Text, List<Flag>> {
  var leads = Map<Text, List<Flag>>()
  for side in Side.all {
    index = Index(affixes, side)
    for word in approved {
      index.undo(word, (stem, rules) => if stem != word and approved.has(stem) {
        for rule in rules {
          if rule.apply(stem) is none { continue }

          // Many of a group's rules may form one word, and they come together.
          edit flags = leads.get_or_insert(stem, [])
          if flags.last() != rule.flag { flags.push(rule.flag) }
        }
      })
    }
  }

  for _, edit flags in leads {
    flags.sort()
    flags.dedup()
  }

  leads
}

fn Index.new(affixes: Affixes, side: Side) -> Index {
  var index = Index { side, rules: Map(), sizes: Set() }
  for _, rules in affixes.groups {
    for rule in rules {
      if rule.side != side { continue }
      index.rules.get_or_insert(rule.add, Map()).get_or_insert(rule.strip, []).push(rule)
      index.sizes.add(rule.add.size)
    }
  }

  index
}

// Visits each stem that the word could come from, with the rules that would form it from that stem
// if their conditions held.
fn Index.undo(self, word: Str, visit: fn(Str, [Rule])) {
  is_prefix = @side is :prefix
  for size in @sizes {
    cut = if is_prefix { size } else { word.size - size }
    (some(start), some(end)) = (word.slice(0, cut), word.slice(cut, word.size)) else continue
    by_strip = @rules.get(if is_prefix { start } else { end }) else continue
    for strip, rules in by_strip {
      visit(if is_prefix { strip + end } else { start + strip }, rules)
    }
  }
}
