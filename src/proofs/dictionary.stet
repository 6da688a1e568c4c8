part of dictionary

proof fn turns_into_word(rule: Rule, base: Text, word: Text) {
  require rule.turns(base, word), is_clean(base), is_clean(rule.add)
  claim is_word(word)

  kept = base.size - rule.strip.size
  if rule.side is :prefix {
    utf8_chars_cut(base, rule.strip.size)
  } else {
    utf8_chars_cut(base, kept)
  }
}

// No rule brings in a character that a word can't hold.
pub proof fn forms_only_words(affixes: Affixes, entries: [Entry]) {
  require every entry in entries { is_word(entry.stem) }
  claim every word: Text { not is_formed(affixes, entries, word) or is_word(word) }

  prove every entry in entries {
    every form: Form {
      if form.comes_from(affixes, entry) { is_word(form.word) }
    }
  } by {
    forms_words(affixes, entry)
  }
}

proof fn forms_words(affixes: Affixes, entry: Entry) {
  require is_word(entry.stem)
  claim every form: Form {
    if form.comes_from(affixes, entry) { is_word(form.word) }
  }

  prove every rule: Rule {
    if allows(affixes, entry.flags, rule) { keeps_words(rule) }
  } by {
    clean_rule_keeps_words(rule)
  }
}

spec fn keeps_words(rule: Rule) -> Bool {
  every base: Text {
    every word: Text {
      if is_clean(base) and rule.turns(base, word) { is_word(word) }
    }
  }
}

proof fn clean_rule_keeps_words(rule: Rule) {
  require is_clean(rule.add)
  claim keeps_words(rule)

  prove every base: Text {
    every word: Text {
      if is_clean(base) and rule.turns(base, word) { is_word(word) }
    }
  } by {
    turns_into_word(rule, base, word)
  }
}

pub proof fn forms_its_stem(affixes: Affixes, entry: Entry) {
  claim entry.makes(affixes, entry.stem)

  prove Form { word: entry.stem, suffix: none, prefix: none }.comes_from(affixes, entry)
}

pub proof fn forms_only_its_stem(affixes: Affixes, entry: Entry) {
  require every flag in entry.flags { not affixes.groups.has(flag) }
  claim every word: Text { entry.makes(affixes, word) == (word == entry.stem) }

  forms_its_stem(affixes, entry)
}

pub proof fn joined_lines_form_both(affixes: Affixes, first: [Entry], second: [Entry]) {
  claim every word: Text {
    is_formed(affixes, first + second, word)
      == (is_formed(affixes, first, word) or is_formed(affixes, second, word))
  }
}
