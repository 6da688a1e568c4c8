part of choices

spec fn is_safe_pair(affixes: Affixes, approved: Set<Text>, stem: Text, a: Flag, b: Flag) -> Bool {
  Entry { stem, flags: [a, b] }.stays_within(affixes, approved)
}

// A form has at most two rules, so it only needs two of the entry's flags.
proof fn safe_in_pairs(affixes: Affixes, approved: Set<Text>, entry: Entry) {
  require approved.has(entry.stem)
  require every a in entry.flags {
    Entry { stem: entry.stem, flags: [a] }.stays_within(affixes, approved)
      and every b in entry.flags {
        a == b
          or is_safe_pair(affixes, approved, entry.stem, a, b)
          or is_safe_pair(affixes, approved, entry.stem, b, a)
      }
  }

  claim entry.stays_within(affixes, approved)

  prove every form: Form {
    if form.comes_from(affixes, entry) { approved.has(form.word) }
  } by {
    suffix_flag = entry.flags.first_where(
      flag => form.suffix is some(rule) and dictionary.allows(affixes, [flag], rule)
    )
    prefix_flag = entry.flags.first_where(
      flag => form.prefix is some(rule) and dictionary.allows(affixes, [flag], rule)
    )
    if suffix_flag is some(a) {
      if prefix_flag is some(b) {
        prove form.comes_from(affixes, Entry { stem: entry.stem, flags: [a, b] })
        prove form.comes_from(affixes, Entry { stem: entry.stem, flags: [b, a] })
      }
    }
  }
}
