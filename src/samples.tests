// Rules that the tests share.
import ./affixes { Affixes }
import ./dictionary { Entry }

pub const english_file = """
  SET UTF-8
  PFX U Y 1
  PFX U 0 un .
  PFX R Y 1
  PFX R 0 re .
  PFX N N 1
  PFX N 0 non .
  SFX S Y 3
  SFX S y ies [^aeiou]y
  SFX S 0 s [aeiou]y
  SFX S 0 s [^y]
  SFX D Y 2
  SFX D 0 d e
  SFX D 0 ed [^e]
  SFX G Y 2
  SFX G e ing e
  SFX G 0 ing [^e]
  SFX B N 1
  SFX B 0 able .
  """

pub const marked_english_file = english_file
  + "\nKEEPCASE K\nNOSUGGEST !\nFORBIDDENWORD F\n"
  + "ONLYINCOMPOUND c\nCOMPOUNDRULE 2\nCOMPOUNDRULE n*1t\nCOMPOUNDRULE n*mp\n"

pub fn rules_of(file: Str) -> Affixes {
  affixes.parse(file.bytes) catch _ { panic("bad rules") }
}

pub fn english() -> Affixes { rules_of(english_file) }

pub fn marked_english() -> Affixes { rules_of(marked_english_file) }

// Reads lines such as `lock/DS key`, without checking them.
pub fn entries_of(lines: Str) -> List<Entry> {
  lines.words().map(line => {
    (stem, run) = line.cut('/')
    Entry { stem, flags: (run else "").char_list().map(flag => "{flag}") }
  })
}

pub fn word_set(words: Str) -> Set<Text> { Set.of(words.words().map(word => "{word}")) }
