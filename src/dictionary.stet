// What a dictionary means: the words that its stems and flags form.
import ./affixes { Affixes }
import ./flags { Flag }
import ./roles { Role }
import ./rule { Rule, Side }
import ./words { is_clean, is_word, joins_cleanly }

part proofs/dictionary

// One line of a dictionary.
pub data Entry { stem: Text, flags: List<Flag> }

pub fn Entry.has_role(self, affixes: Affixes, role: Role) -> Bool {
  @flags.any(flag => affixes.roles.get(flag) == role)
}

pub fn Entry.is_compound(self, affixes: Affixes) -> Bool {
  claim result == any flag in @flags {
    affixes.roles.get(flag) is some(:compound | :only_in_compounds)
  }

  @has_role(affixes, :compound) or @has_role(affixes, :only_in_compounds)
}

// A word, and the rules that made it from a stem. The suffix goes on first.
pub data Form { word: Text, suffix: read Rule?, prefix: read Rule? }

pub spec fn allows(affixes: Affixes, flags: [Flag], rule: Rule) -> Bool {
  any flag in flags { affixes.groups.get(flag) is some(rules) and rules.has(rule) }
}

// Says whether the entry really forms the word by these rules.
pub spec fn Form.comes_from(self, affixes: Affixes, entry: Entry) -> Bool {
  (if @suffix is some(rule) { rule.side is :suffix and allows(affixes, entry.flags, rule) })
    and (if @prefix is some(rule) { rule.side is :prefix and allows(affixes, entry.flags, rule) })
    and match (@suffix, @prefix) {
      (none, none) => @word == entry.stem
      (some(rule), none) | (none, some(rule)) => rule.turns(entry.stem, @word)
      (some(suffix), some(prefix)) => suffix.combines and prefix.combines and any middle: Text {
        suffix.turns(entry.stem, middle) and prefix.turns(middle, @word)
      }
    }
}

pub spec fn Entry.makes(self, affixes: Affixes, word: Text) -> Bool {
  any form: Form { form.word == word and form.comes_from(affixes, self) }
}

pub spec fn is_formed(affixes: Affixes, entries: [Entry], word: Text) -> Bool {
  any entry in entries { entry.makes(affixes, word) }
}

// Says whether every word that the entry forms is one of these.
pub spec fn Entry.stays_within(self, affixes: Affixes, approved: Set<Text>) -> Bool {
  every form: Form {
    not form.comes_from(affixes, self) or approved.has(form.word)
  }
}

data Step { rule: read Rule, word: Text }

spec fn Step.is_from(self, side: Side, base: Str) -> Bool {
  @rule.side == side and @rule.turns(base, @word)
}

// Applies each of the flags' rules for one side.
fn steps(affixes: Affixes, flags: [Flag], side: Side, base: Str) -> List<Step> {
  from affixes
  claim every step: Step {
    result.has(step) == (step.is_from(side, base) and allows(affixes, flags, step.rule))
  }

  var found = List<Step>()
  for at, flag in flags {
    rules = affixes.groups.get(flag) else continue
    for index, rule in rules {
      invariant every step: Step {
        found.has(step)
          == (step.is_from(side, base)
            and (allows(affixes, flags[..at], step.rule) or rules[..index].has(step.rule)))
      }

      if rule.side == side and rule.apply(base) is some(word) { found.push(Step { rule, word }) }
    }
  }

  found
}

// Lists every way in which the entry forms a word, so a word may come up more than once.
pub fn Entry.forms(self, affixes: Affixes) -> List<Form> {
  from affixes
  claim every form: Form { result.has(form) == form.comes_from(affixes, self) }

  suffixed = steps(affixes, @flags, :suffix, @stem)
  var forms: List<Form> = [Form { word: @stem, suffix: none, prefix: none }]
  forms += suffixed.map(step => Form { word: step.word, suffix: step.rule, prefix: none })
  forms += steps(affixes, @flags, :prefix, @stem)
    .map(step => Form { word: step.word, suffix: none, prefix: step.rule })
  prefixes = combining_prefixes(affixes, @flags)
  with_both = suffixed.flat_map(step => with_prefixes(prefixes, step.rule, step.word))

  // Taking the two parts in turn keeps the proof quick.
  prove every form: Form {
    forms.has(form)
      == ((form.suffix is none or form.prefix is none) and form.comes_from(affixes, self))
  }

  prove every form in with_both { form.comes_from(affixes, self) }
  prove every form: Form {
    if form.suffix is not none and form.prefix is not none and form.comes_from(affixes, self) {
      with_both.has(form)
    }
  } by {
    if form.suffix is some(first) and form.prefix is some(second) {
      prove any step in suffixed { step.rule == first and second.turns(step.word, form.word) }
    }
  }

  forms + with_both
}

// The flags' prefixes that can go on a word with a suffix.
pub fn combining_prefixes(affixes: Affixes, flags: [Flag]) -> List<read Rule> {
  from affixes
  claim every rule: Rule {
    result.has(rule) == (rule.side is :prefix and rule.combines and allows(affixes, flags, rule))
  }

  var found = List<read Rule>()
  for flag in flags {
    rules = affixes.groups.get(flag) else continue
    for rule in rules {
      if rule.side is :prefix and rule.combines { found.push(rule) }
    }
  }

  found
}

// As in Hunspell, a prefix's condition is tested on the word that already has its suffix.
fn with_prefixes(prefixes: [read Rule], suffix: Rule, suffixed: Str) -> List<Form> {
  from prefixes, suffix
  claim every form: Form {
    result.has(form)
      == (form.suffix == suffix
        and suffix.combines
        and form.prefix is some(prefix)
        and prefixes.has(prefix)
        and prefix.turns(suffixed, form.word))
  }

  if not suffix.combines { return [] }
  prefixes.filter_map(prefix => Form { word: try prefix.apply(suffixed), suffix, prefix })
}

// Every word that the lines form, whatever its marks.
pub fn expand(affixes: Affixes, entries: [Entry]) -> Set<Text> {
  claim every word: Text { result.has(word) == is_formed(affixes, entries, word) }

  var formed = Set<Text>()
  for entry in entries {
    for form in entry.forms(affixes) { formed.add(form.word) }
  }

  formed
}

// Says whether each compound line's stem is formed by that line alone.
pub spec fn compounds_stand_alone(affixes: Affixes, entries: [Entry]) -> Bool {
  every i, entry in entries {
    every j, other in entries {
      if i != j and entry.is_compound(affixes) { not other.makes(affixes, entry.stem) }
    }
  }
}

// The positions of a compound line, and of another line that forms its stem.
pub data Clash { compound: Size, other: Size }

pub fn find_clash(affixes: Affixes, entries: [Entry]) -> Clash? {
  claim (result is none) == compounds_stand_alone(affixes, entries)

  var positions = Map<Text, Size>()
  for at, entry in entries {
    invariant every i in 0..at {
      not entries[i].is_compound(affixes) or positions.has(entries[i].stem)
    }

    invariant every stem, i in positions {
      i < at and entries[i].stem == stem and entries[i].is_compound(affixes)
    }

    if entry.is_compound(affixes) { positions[entry.stem] = at }
  }

  if positions.is_empty() { return none }
  for other, entry in entries {
    invariant every j in 0..other {
      every stem, i in positions { i == j or not entries[j].makes(affixes, stem) }
    }

    for form in entry.forms(affixes) {
      compound = positions.get(form.word) else continue
      if compound != other { return Clash { compound, other } }
    }
  }

  prove every entry in entries { entry.makes(affixes, entry.stem) } by {
    forms_its_stem(affixes, entry)
  }

  none
}
