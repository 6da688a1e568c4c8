part of choices

spec fn is_safe_pair(affixes: Affixes, approved: Set<Text>, stem: Text, a: Flag, b: Flag) -> Bool {
  Entry { stem, flags: [a, b] }.stays_within(affixes, approved)
}

// A form has at most two rules, so it only needs two of the entry's flags.
proof fn safe_in_pairs(affixes: Affixes, approved: Set<Text>, entry: Entry) {
  require approved.has(entry.stem)
  require every a in entry.flags {
    Entry { stem: entry.stem, flags: [a] }.stays_within(affixes, approved)
      and every b in entry.flags {
        a == b
          or is_safe_pair(affixes, approved, entry.stem, a, b)
          or is_safe_pair(affixes, approved, entry.stem, b, a)
      }
  }

  claim entry.stays_within(affixes, approved)

  prove every form: Form {
    if form.comes_from(affixes, entry) { approved.has(form.word) }
  } by {
    suffix_flag = entry.flags.first_where(
      flag => form.suffix is some(rule) and dictionary.allows(affixes, [flag], rule)
    )
    prefix_flag = entry.flags.first_where(
      flag => form.prefix is some(rule) and dictionary.allows(affixes, [flag], rule)
    )
    if suffix_flag is some(a) {
      if prefix_flag is some(b) {
        prove form.comes_from(affixes, Entry { stem: entry.stem, flags: [a, b] })
        prove form.comes_from(affixes, Entry { stem: entry.stem, flags: [b, a] })
      }
    }
  }
}

spec fn is_on_side(affixes: Affixes, flag: Flag, side: Side) -> Bool {
  every rule: Rule { not allows(affixes, [flag], rule) or rule.side == side }
}

proof fn safe_on_one_side(
  affixes: Affixes,
  approved: Set<Text>,
  stem: Text,
  a: Flag,
  b: Flag,
  side: Side,
) {
  require is_on_side(affixes, a, side), is_on_side(affixes, b, side)
  require Entry { stem, flags: [a] }.stays_within(affixes, approved)
  require Entry { stem, flags: [b] }.stays_within(affixes, approved)
  claim is_safe_pair(affixes, approved, stem, a, b)
}

// Says whether the entry forms this word by a suffix that combines.
spec fn takes_prefixes(affixes: Affixes, entry: Entry, word: Text) -> Bool {
  any rule: Rule {
    allows(affixes, entry.flags, rule)
      and rule.side is :suffix
      and rule.combines
      and rule.turns(entry.stem, word)
  }
}

// Says whether what the rule makes of the stem is approved, and is in `suffixed` if a prefix could
// go on it.
spec fn has_passed(approved: Set<Text>, stem: Text, suffixed: [Text], rule: Rule) -> Bool {
  every word: Text {
    if rule.turns(stem, word) {
      approved.has(word) and if rule.side is :suffix and rule.combines { suffixed.has(word) }
    }
  }
}

spec fn joins_safely(affixes: Affixes, approved: Set<Text>, flags: [Flag], base: Text) -> Bool {
  every rule: Rule {
    every word: Text {
      if allows(affixes, flags, rule)
          and rule.side is :prefix
          and rule.combines
          and rule.turns(base, word) {
        approved.has(word)
      }
    }
  }
}

// Once each rule has passed alone, only the words with two affixes are left.
proof fn safe_once_joined(affixes: Affixes, approved: Set<Text>, entry: Entry, suffixed: [Text]) {
  require approved.has(entry.stem), every base in suffixed { takes_prefixes(affixes, entry, base) }
  require every rule: Rule {
    if allows(affixes, entry.flags, rule) { has_passed(approved, entry.stem, suffixed, rule) }
  }

  claim entry.stays_within(affixes, approved)
    == every base in suffixed { joins_safely(affixes, approved, entry.flags, base) }

  prove every base in suffixed {
    every suffix: Rule {
      every prefix: Rule {
        every word: Text {
          if allows(affixes, entry.flags, suffix)
              and suffix.side is :suffix
              and suffix.combines
              and suffix.turns(entry.stem, base)
              and allows(affixes, entry.flags, prefix)
              and prefix.side is :prefix
              and prefix.combines
              and prefix.turns(base, word) {
            Form { word, suffix, prefix }.comes_from(affixes, entry)
          }
        }
      }
    }
  }
}
