// The dictionary file, in Hunspell's .dic format: a count, and then a line such as `lock/DGS` for
// each stem. A slash in a stem is written `\/`.
import ./affixes { Affixes }
import ./dictionary { Entry }
import ./flags { Flag, FlagStyle }
import ./lines { Line, Mistake }
import ./meaning {
  is_valid, is_valid_line, is_well_formed, lists, run_in, run_of, spells, stem_in, stem_of,
}
import ./words

part proofs/stem_file

// The count only sizes the checker's table, and is often stale, so it needn't be right.
pub fn parse(affixes: Affixes, file: [u8]) -> List<Entry> {
  claim succeeds == is_valid(affixes, file)
  claim if succeeds { lists(affixes.style, file, result) }
  claim if succeeds { are_valid(affixes, result) }

  entries = parse_lines(affixes, file)
  proof meaning.valid_as_listed(affixes, file, entries)
  if dictionary.find_clash(affixes, entries) is some(clash) {
    stems = lines.read(file)[1..]
    fail stems[clash.other].mistake(
      "this line forms {entries[clash.compound].stem}, "
        + "which has compound flags on line {stems[clash.compound].number}"
    )
  }

  entries
}

fn parse_lines(affixes: Affixes, file: [u8]) -> List<Entry> {
  claim succeeds == is_well_formed(affixes, file)
  claim if succeeds { lists(affixes.style, file, result) }
  claim if succeeds {
    every entry in result { can_write(affixes, entry) }
  }

  content = lines.read(file)
  if content.first() is not some(first) or not first.is_number() {
    fail Mistake {
      line_number: content.first()?.number else 1,
      message: "a dictionary has to begin with its number of stems",
    }
  }

  content[1..].map(line => parse_entry(affixes, line))
}

// Says why a valid dictionary may not be whole. An edit by hand can leave the same signs as a copy
// that was cut short, so they're no reason to refuse it.
pub fn sign_of_damage(file: [u8]) -> Text? {
  content = lines.read(file)
  count = content.first() else panic("a valid dictionary has a count")
  stem_count = content.size - 1
  if count.text.to_int() != stem_count {
    return "its count is {count.text}, but it has {stem_count.with_noun("stem", "stems")}"
  }

  if file.ends_with("\n") { none } else { "its last line isn't ended" }
}

fn parse_entry(affixes: Affixes, line: Line) -> Entry {
  proved require line.text.size > 0
  claim succeeds == is_valid_line(affixes, line.text)
  claim if succeeds {
    spells(affixes.style, line.text, result) and can_write(affixes, result)
  }

  if words.refusal(line.text) is some(reason) { fail line.mistake(reason) }
  slash = find_separator(line.text) else line.text.size
  proof {
    if line.text.starts_with("/") {
      cuts_at(line.text.bytes[1..], slash - 1)
      unescapes_first(line.text.bytes[..slash])
    } else {
      cuts_at(line.text, slash)
    }
  }

  stem = line.text[..slash].replace("\\/", "/")
  run = line.text[slash..].trim_prefix("/")
  prove stem == stem_of(line.text) and run == run_of(line.text)
  prove words.is_clean(stem) by {
    words.joins_cleanly(line.text[..slash], line.text[slash..])
    words.printable_ascii_is_clean("/")
    words.replaces_cleanly(line.text[..slash], "\\/", "/")
  }

  proof flags_follow_no_backslash(
    if line.text.starts_with("/") { line.text.bytes[1..] } else { line.text.bytes }
  )
  if run.is_empty() { return Entry { stem, flags: [] } }

  flags = affixes.style.split(run)
    else fail line.mistake("each flag has to be {affixes.style.description}")
  if flags_refusal(affixes, flags) is some(reason) { fail line.mistake(reason) }

  Entry { stem, flags }
}

spec fn is_plain(affixes: Affixes, flag: Flag) -> Bool {
  affixes.groups.has(flag) or affixes.roles.get(flag) is some(:mark(_))
}

spec fn is_for_compounds(affixes: Affixes, flag: Flag) -> Bool {
  affixes.roles.get(flag) is some(:compound | :only_in_compounds)
}

pub spec fn are_supported(affixes: Affixes, flags: [Flag]) -> Bool {
  (every flag in flags { is_plain(affixes, flag) })
    or every flag in flags { is_for_compounds(affixes, flag) }
}

// Says why a line can't have these flags, or returns none if it can.
fn flags_refusal(affixes: Affixes, flags: [Flag]) -> Text? {
  claim (result is none) == are_supported(affixes, flags)

  var has_compound = false, has_other = false
  for done, flag in flags {
    invariant every seen in flags[..done] {
      is_plain(affixes, seen) or is_for_compounds(affixes, seen)
    }

    invariant has_compound == any seen in flags[..done] { is_for_compounds(affixes, seen) }
    invariant has_other == any seen in flags[..done] { is_plain(affixes, seen) }

    match affixes.roles.get(flag) {
      some(:compound | :only_in_compounds) => has_compound = true
      some(:mark(_)) => has_other = true
      none if affixes.groups.has(flag) => has_other = true
      some(:shared) => return "flag {flag} is declared by more than one setting"
      else => return "flag {flag} doesn't name a group of prefixes or suffixes"
    }
  }

  if has_compound and has_other { "a stem with compound flags can't have others" } else { none }
}

// Finds the slash before the flags. As in Hunspell, one that begins the line is part of the stem.
fn find_separator(line: Str) -> Size? {
  for at in 1..line.size {
    if line[at] == '/' and line[at - 1] != '\\' { return at }
  }

  none
}

// A backslash at the end of a stem would escape the slash before its flags.
pub fn can_have_flags(stem: Str) -> Bool { not stem.ends_with("\\") }

// Says whether each of the entry's flags names a group, and can follow its stem.
pub spec fn has_writable_flags(affixes: Affixes, entry: Entry) -> Bool {
  every flag in entry.flags {
    affixes.groups.has(flag) and not entry.stem.bytes.ends_with("\\")
  }
}

pub spec fn can_write(affixes: Affixes, entry: Entry) -> Bool {
  words.is_word(entry.stem)
    and are_supported(affixes, entry.flags)
    and (entry.flags.size == 0 or not entry.stem.bytes.ends_with("\\"))
}

pub spec fn are_valid(affixes: Affixes, entries: [Entry]) -> Bool {
  dictionary.compounds_stand_alone(affixes, entries)
    and every entry in entries { can_write(affixes, entry) }
}

pub fn format_entry(style: FlagStyle, entry: Entry) -> Text {
  claim if can_spell(style, entry) { is_line_for(style, result, entry) }

  stem = entry.stem.replace("/", "\\/")

  // A stem of zero-width characters needs the slash too, or its line would be skipped as blank.
  if entry.flags.is_empty() and not stem.is_blank() {
    proof if can_spell(style, entry) { bare_line_spells(style, entry) }
    return stem
  }

  run = style.join(entry.flags)
  proof if can_spell(style, entry) {
    words.list_joins_cleanly(entry.flags, if style is :number { "," } else { "" })
    flagged_line_spells(style, entry, run)
  }

  "{stem}/{run}"
}

pub fn format(affixes: Affixes, entries: [Entry]) -> Text {
  proved require every entry in entries { can_write(affixes, entry) }
  claim is_well_formed(affixes, result) and lists(affixes.style, result, entries)
  claim lines.content_of(result)[0] == signed_decimal(entries.size)

  var file = "{entries.size}\n"
  proof count_is_a_line(entries.size)
  for done, entry in entries {
    invariant lines.content_of(file).size == done + 1
      and lines.content_of(file)[0] == signed_decimal(entries.size)
    invariant every i in 0..done {
      is_line_for(affixes.style, lines.content_of(file)[i + 1], entries[i])
    }

    line = format_entry(affixes.style, entry)
    proof lines.content_grows(file, line)
    file.add("{line}\n")
  }

  prove every i in 0..entries.size { is_valid_line(affixes, lines.content_of(file)[i + 1]) } by {
    written_line_is_valid(affixes, lines.content_of(file)[i + 1], entries[i])
  }

  file
}
