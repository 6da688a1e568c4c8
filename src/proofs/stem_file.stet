part of stem_file

// Says whether `at` is the first slash that has no backslash before it, or else the end.
spec fn ends_stem(rest: [u8], at: Int) -> Bool {
  0 <= at <= rest.size
    and (at == rest.size or (rest[at] == '/' and (at == 0 or rest[at - 1] != '\\')))
    and every i in 0..at { rest[i] != '/' or (i > 0 and rest[i - 1] == '\\') }
}

proof fn unescapes_first(text: [u8]) {
  require text.size > 0
  claim text.replace("\\/", "/")
    == if text.starts_with("\\/") {
      ['/'] + text[2..].replace("\\/", "/")
    } else {
      [text[0]] + text[1..].replace("\\/", "/")
    }
}

// Finding the slash and then unescaping is the same as reading a byte at a time.
proof fn cuts_at(rest: [u8], at: Int) {
  require ends_stem(rest, at)
  decreases rest.size
  claim stem_in(rest) == rest[..at].replace("\\/", "/")
  claim run_in(rest) == rest[min(at + 1, rest.size)..]

  if at > 0 {
    unescapes_first(rest[..at])
    if rest.starts_with("\\/") { cuts_at(rest[2..], at - 2) } else { cuts_at(rest[1..], at - 1) }
  }
}

proof fn flags_follow_no_backslash(rest: [u8]) {
  decreases rest.size
  claim run_in(rest).size == 0 or not stem_in(rest).ends_with("\\")

  if rest.size > 0 {
    if rest.starts_with("\\/") {
      flags_follow_no_backslash(rest[2..])
    } else {
      flags_follow_no_backslash(rest[1..])
    }
  }
}

spec fn escaped(stem: [u8]) -> [u8] { stem.replace("/", "\\/") }

spec fn can_spell(style: FlagStyle, entry: Entry) -> Bool {
  words.is_word(entry.stem) and every flag in entry.flags {
    style.is_flag(flag) and words.is_clean(flag) and not entry.stem.bytes.ends_with("\\")
  }
}

spec fn is_line_for(style: FlagStyle, line: [u8], entry: Entry) -> Bool {
  spells(style, line, entry)
    and lines.is_whole_line(line)
    and words.is_word(line)
    and (run_of(line).size == 0 or style.is_run(run_of(line)))
}

proof fn escapes_first(stem: [u8]) {
  require stem.size > 0
  claim escaped(stem) == (if stem[0] == '/' { ['\\', '/'] } else { [stem[0]] }) + escaped(stem[1..])
}

// `tail` is the slash and the flags, if there are any.
proof fn stem_reads_back(stem: [u8], tail: [u8]) {
  require tail.size == 0 or (tail[0] == '/' and not stem.ends_with("\\"))
  decreases stem.size

  spec line = escaped(stem) + tail
  claim stem_in(line) == stem and run_in(line) == tail[min(1, tail.size)..]
  claim stem.size == 0 or (line.size > 0 and line[0] != '/')

  if stem.size > 0 {
    escapes_first(stem)
    stem_reads_back(stem[1..], tail)
  }
}

proof fn escapes_cleanly(stem: Str) {
  require words.is_clean(stem)
  claim is_utf8(escaped(stem)) and words.is_clean(escaped(stem))

  words.replaces_cleanly(stem, "/", "\\/")
}

proof fn bare_line_spells(style: FlagStyle, entry: Entry) {
  require can_spell(style, entry), entry.flags.size == 0, not lines.looks_blank(escaped(entry.stem))
  claim is_line_for(style, escaped(entry.stem), entry)

  stem_reads_back(entry.stem, [])
  escapes_cleanly(entry.stem)
  words.has_no_ascii_space(escaped(entry.stem))
}

proof fn last_backslash_stays(stem: [u8]) {
  require stem.ends_with("\\")
  decreases stem.size
  claim escaped(stem).ends_with("\\")

  if stem.size > 1 { last_backslash_stays(stem[1..]) }
}

proof fn flagged_line_spells(style: FlagStyle, entry: Entry, run: Str) {
  require can_spell(style, entry), entry.flags.size > 0 or lines.looks_blank(escaped(entry.stem))
  require words.is_clean(run), run.size == 0 or style.is_run(run)
  require style.flags_in(run) == entry.flags.map(flag => flag.bytes)
  claim is_line_for(style, escaped(entry.stem) + "/" + run, entry)

  stem = escaped(entry.stem)
  escapes_cleanly(entry.stem)
  if entry.stem.bytes.ends_with("\\") {
    last_backslash_stays(entry.stem)
    lines.ascii_is_a_letter(stem, stem.size - 1)
  }

  stem_reads_back(entry.stem, ['/'] + run.bytes)
  line = stem + "/" + run
  words.printable_ascii_is_clean("/")
  words.has_no_ascii_space(line)
  lines.ascii_is_a_letter(line, stem.size)
}

proof fn count_is_a_line(count: Size) {
  spec digits = signed_decimal(count)
  claim digits.size > 0 and every digit in digits { '0' <= digit <= '9' }
  claim lines.content_of(digits + "\n") == [digits]

  lines.content_grows([], digits)
}

proof fn written_line_is_valid(affixes: Affixes, line: [u8], entry: Entry) {
  require is_line_for(affixes.style, line, entry), are_supported(affixes, entry.flags)
  claim is_valid_line(affixes, line)
}
