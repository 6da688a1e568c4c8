// What a dictionary's text means to the checker. Only claims use this. It calls none of the code
// that reads or writes a file, so a slip there can't change it too.
import ./affixes { Affixes }
import ./dictionary { Entry }
import ./flags { FlagStyle }
import ./lines { content_of }
import ./marks
import ./roles { Mark, Role }
import ./words

// The stem ends at a slash, but `\/` stands for a slash inside it.
pub spec fn stem_in(rest: [u8]) -> [u8] {
  if rest.size == 0 or rest[0] == '/' { return [] }
  if rest.starts_with("\\/") { ['/'] + stem_in(rest[2..]) } else { [rest[0]] + stem_in(rest[1..]) }
}

// What follows the slash that ends the stem.
pub spec fn run_in(rest: [u8]) -> [u8] {
  if rest.size == 0 { return [] }
  if rest[0] == '/' { return rest[1..] }
  if rest.starts_with("\\/") { run_in(rest[2..]) } else { run_in(rest[1..]) }
}

// A slash that begins a line is part of the stem.
pub spec fn stem_of(line: [u8]) -> [u8] {
  if line.starts_with("/") { ['/'] + stem_in(line[1..]) } else { stem_in(line) }
}

pub spec fn run_of(line: [u8]) -> [u8] {
  run_in(if line.starts_with("/") { line[1..] } else { line })
}

// Says whether the line stands for the entry.
pub spec fn spells(style: FlagStyle, line: [u8], entry: Entry) -> Bool {
  entry.stem.bytes == stem_of(line)
    and entry.flags.map(flag => flag.bytes) == style.flags_in(run_of(line))
}

spec fn is_affix_or_mark(affixes: Affixes, flag: [u8]) -> Bool {
  (any name in affixes.groups.keys() { name.bytes == flag })
    or any name, role in affixes.roles { name.bytes == flag and role is :mark(_) }
}

spec fn is_for_compounds(affixes: Affixes, flag: [u8]) -> Bool {
  any name, role in affixes.roles {
    name.bytes == flag and role is :compound | :only_in_compounds
  }
}

pub spec fn is_valid_line(affixes: Affixes, line: [u8]) -> Bool {
  run = run_of(line)
  flags = affixes.style.flags_in(run)
  words.is_clean(line)
    and (run.size == 0 or affixes.style.is_run(run))
    and ((every flag in flags { is_affix_or_mark(affixes, flag) })
      or every flag in flags { is_for_compounds(affixes, flag) })
}

// Says whether the file has a count, and then valid lines.
pub spec fn is_well_formed(affixes: Affixes, file: [u8]) -> Bool {
  content = content_of(file)
  is_utf8(file)
    and content.size > 0
    and (every digit in content[0] { '0' <= digit <= '9' })
    and every line in content[1..] { is_valid_line(affixes, line) }
}

// Says whether the file is a dictionary for these rules.
pub spec fn is_valid(affixes: Affixes, file: [u8]) -> Bool {
  opaque
  is_well_formed(affixes, file) and every entries: List<Entry> {
    if lists(affixes.style, file, entries) { dictionary.compounds_stand_alone(affixes, entries) }
  }
}

// Says whether the file begins with the number of its other lines, as a dictionary does.
pub spec fn counts_itself(file: [u8]) -> Bool {
  content = content_of(file)
  content.size > 0
    and (every digit in content[0] { '0' <= digit <= '9' })
    and value_of_digits(content[0], 10) == content.size - 1
}

// Says whether each of the file's words has a newline somewhere after it.
pub spec fn ends_its_words(file: [u8]) -> Bool {
  opaque
  every start in 0..=file.size {
    if (start == 0 or file[start - 1] == '\n') and not file[start..].has('\n') {
      is_utf8(file[start..]) and lines.looks_blank(file[start..])
    }
  }
}

// Says whether the lines after the count stand for these entries.
pub spec fn lists(style: FlagStyle, file: [u8], entries: [Entry]) -> Bool {
  content = content_of(file)
  content.size == entries.size + 1
    and every i, entry in entries { spells(style, content[i + 1], entry) }
}

pub spec fn has_line(style: FlagStyle, file: [u8], entry: Entry) -> Bool {
  opaque
  any i, line in content_of(file) { i > 0 and spells(style, line, entry) }
}

// Says whether the word takes this role from the lines whose stem it is, or if there are none, from
// the lines that form it.
spec fn file_gives(affixes: Affixes, file: [u8], word: Text, role: Role) -> Bool {
  opaque
  is_stem = any entry: Entry { has_line(affixes.style, file, entry) and entry.stem == word }
  any entry: Entry {
    has_line(affixes.style, file, entry)
      and (any flag in entry.flags { affixes.roles.get(flag) == role })
      and if is_stem { entry.stem == word } else { entry.makes(affixes, word) }
  }
}

// A forbidden word has no other mark.
pub spec fn file_marks(affixes: Affixes, file: [u8], word: Text, mark: Mark) -> Bool {
  opaque
  file_gives(affixes, file, word, :mark(mark))
    and (mark is :forbidden or not file_gives(affixes, file, word, :mark(:forbidden)))
}

// Says whether a checker that's given this dictionary accepts the word.
pub spec fn file_accepts(affixes: Affixes, file: [u8], word: Text) -> Bool {
  opaque
  (any entry: Entry {
    has_line(affixes.style, file, entry) and entry.makes(affixes, word)
  })
    and not file_gives(affixes, file, word, :mark(:forbidden))
    and not file_gives(affixes, file, word, :only_in_compounds)
}

// Says whether each line forms only words that have exactly its marks.
pub spec fn splits_by_marks(affixes: Affixes, file: [u8]) -> Bool {
  opaque
  every entry: Entry {
    every word: Text {
      if has_line(affixes.style, file, entry) and entry.makes(affixes, word) {
        every mark: Mark {
          file_marks(affixes, file, word, mark)
            == any flag in entry.flags { affixes.roles.get(flag) == :mark(mark) }
        }
      }
    }
  }
}

pub spec fn begins_with(line: [u8], keyword: [u8]) -> Bool {
  line.word_list().size > 0 and line.word_list()[0] == keyword
}

pub spec fn settings_in(rules_file: [u8], keyword: [u8]) -> List<[u8]> {
  content_of(rules_file).filter(line => begins_with(line, keyword))
}

// Says whether the file has a rule, or a line that says just SET UTF-8. No list of words does.
pub spec fn are_rules(rules_file: [u8], affixes: Affixes) -> Bool {
  opaque
  (any _, rules in affixes.groups { rules.size > 0 }) or says_utf8(rules_file)
}

pub spec fn says_utf8(rules_file: [u8]) -> Bool {
  opaque
  any line in content_of(rules_file) {
    fields = line.word_list()
    fields.size == 2 and fields[0] == "SET" and fields[1] == "UTF-8"
  }
}

// Says whether the ICONV line at this position changes one text to another. The first may be a
// count with a comment after it.
pub spec fn is_conversion(position: Int, line: [u8]) -> Bool {
  fields = line.word_list()
  fields.size >= 3
    and fields[1] != fields[2]
    and not (position == 0
      and (every digit in fields[1] { '0' <= digit <= '9' })
      and fields[2].starts_with("#"))
}

// Says whether a checker with these rules could find the word, as it's spelled, in a dictionary.
pub spec fn can_match(rules_file: [u8], word: [u8]) -> Bool {
  opaque
  not (word.contains("\u{200b}") or word.contains("\u{2060}") or word.contains("\u{ad}"))
    and (settings_in(rules_file, "SET").size > 0 or every byte in word { byte < 128 })
    and every position, line in settings_in(rules_file, "ICONV") {
      not (is_conversion(position, line) and word.contains(line.word_list()[1]))
    }
}

pub proof fn accepts_as_listed(affixes: Affixes, file: [u8], entries: [Entry]) {
  about lists(affixes.style, file, entries)

  require lists(affixes.style, file, entries)

  claim every entry: Entry { has_line(affixes.style, file, entry) == entries.has(entry) }
  claim every word: Text {
    file_accepts(affixes, file, word) == marks.accepts(affixes, entries, word)
  }

  claim every word: Text {
    every mark: Mark {
      file_marks(affixes, file, word, mark) == marks.has_mark(affixes, entries, word, mark)
    }
  }

  prove every entry: Entry { has_line(affixes.style, file, entry) == entries.has(entry) }
  prove every word: Text {
    every role: Role {
      file_gives(affixes, file, word, role) == marks.takes(affixes, entries, word, role)
    }
  } by {
    gives_as_listed(affixes, file, entries, word, role)
  }
}

proof fn gives_as_listed(affixes: Affixes, file: [u8], entries: [Entry], word: Text, role: Role) {
  require every entry: Entry { has_line(affixes.style, file, entry) == entries.has(entry) }
  claim file_gives(affixes, file, word, role) == marks.takes(affixes, entries, word, role)
}

pub proof fn valid_as_listed(affixes: Affixes, file: [u8], entries: [Entry]) {
  require is_well_formed(affixes, file), lists(affixes.style, file, entries)
  claim is_valid(affixes, file) == dictionary.compounds_stand_alone(affixes, entries)

  // A file stands for just one list of entries.
  prove every other: List<Entry> {
    if lists(affixes.style, file, other) { other == entries }
  }
}
