// These tests run the real main on a simulated machine.
import tasks
import server/scenarios {
  CommandResult, check_all_or_nothing, check_concurrent, main_host, read_file, run_command,
  start_command, write_file,
}
import ./model { Family, Glyph, Job, Language, ModelLine, ModelRule, Reading, Scraps, pasted }
import ./samples { english, english_file, marked_english_file }

pub const old_dictionary = "2\nAPI/S\nlock/DSU\n"

// Runs the scene on a machine that has the tool, these rules in en.aff and this dictionary in
// en.dic.
pub fn with_tool(rules: Str = english_file, dictionary: Str = old_dictionary, scene: fn()) {
  files: List<(Str, [u8])> = [("en.aff", rules), ("en.dic", dictionary)]
  scenarios.run(main, autostart: false, files: files, scene)
}

pub fn refused(message: Str) -> CommandResult {
  CommandResult { exit_code: 2, stderr: "affixpack: {message}\n" }
}

test "expand prints the words in order" with scenarios {
  with_tool(() => {
    expect run_command("expand en.aff en.dic")
      == CommandResult { stdout: "API\nAPIs\nlock\nlocked\nlocks\nunlock\nunlocked\nunlocks\n" }
  })
}

test "a bad file is named, with the line" with scenarios {
  with_tool(() => {
    write_file("bad.aff", "\nSFX S Y 1\n")
    expect run_command("expand bad.aff en.dic")
      == refused("bad.aff:2: this header counts 1, but the group has 0")
    expect run_command("expand en.aff en.aff")
      == refused("en.aff:1: a dictionary has to begin with its number of stems")
    expect run_command("pack en.dic --add-word key")
      == refused("en.dic:1: this looks like a dictionary, but the rules have to come first")
    expect run_command("expand en.aff none.dic") == refused("none.dic: no such file or folder")
  })
}

fn not_rules(file: Str) -> CommandResult {
  refused(
    "{file} has neither a PFX or SFX rule nor a line that says just SET UTF-8. "
      + "Name the rules first"
  )
}

test "leaving out the rules doesn't empty the dictionary" with scenarios {
  with_tool(() => {
    write_file("words.txt", "API\nAPIs\n")
    expect run_command("pack words.txt --out en.dic --replace") == not_rules("words.txt")
    expect read_file("en.dic") == old_dictionary
  })
}

test "no list of words passes as the rules, even if its words are theirs" (
  language: Language,
  listed: List<Scraps>,
) with scenarios {
  keywords = each("", "UTF-8 FULLSTRIP KEEPCASE K", language.file())
  list = listed.map(word => pasted(word)) + keywords.words().map(word => "{word}")
  with_tool(() => {
    write_file("list", list.join(each("\n", "\r\n")))
    outcome = run_command("pack list --out en.dic --replace")
    expect outcome.exit_code == 2 and outcome.stderr.starts_with("affixpack: list")
    expect read_file("en.dic") == old_dictionary
  })
}

test "only pack needs a rule or a line that says just SET UTF-8" with scenarios {
  with_tool(() => {
    write_file(
      "my.aff",
      each(
        "",
        "KEEPCASE K\n",
        "SFX S Y 0\n",
        "# SET UTF-8\n",
        "SET UTF-8 # a note\n",
        "SET UTF-8\rSFX S Y 1\rSFX S 0 s .\r",
      ),
    )
    write_file("plain.dic", "2\nnpm\nAPI\n")
    expect run_command("pack my.aff plain.dic") == not_rules("my.aff")
    expect run_command("expand my.aff plain.dic") == CommandResult { stdout: "API\nnpm\n" }
    expect run_command("explain my.aff plain.dic npm").exit_code == 0
  })
}

test "pack takes rules that have either a rule or a line that says just SET UTF-8" with scenarios {
  with_tool(() => {
    write_file(
      "my.aff",
      each(
        "SET UTF-8",
        "SET  UTF-8 \r\nKEEPCASE K\r\n",
        "\u{feff} SET\tUTF-8\n",
        "SET UTF-8 # a note\nSET UTF-8\n",
        "PFX U Y 1\nPFX U 0 un\n",
        "SFX S N 1\nSFX S 0 s .\n",
      ),
    )
    expect run_command("pack my.aff --add-word npm").stdout == "1\nnpm\n"
  })
}

test "pack turns a plain list into stems" with scenarios {
  with_tool(() => {
    write_file("list", "queries\nTCP/IP\nquery\n")
    expect run_command("pack en.aff --add list") == CommandResult {
      stdout: "2\nTCP\\/IP\nquery/S\n",
      stderr: "3 words in 2 stems (3 added, 0 removed)\n",
    }
  })
}

test "pack takes any number of lists and single words" with scenarios {
  with_tool(() => {
    write_file("one", "key\n")
    write_file("two", "keys\n")
    write_file("gone", "APIs\napi\n")
    expect run_command(
      "pack en.aff en.dic -a one -a two -r gone --add-word keyed --remove-word unlocks"
    )
      == CommandResult {
        stdout: "4\nAPI\nkey/DS\nlock/DS\nunlock/D\n",
        stderr: "affixpack: warning: api wasn't in the dictionary, so it wasn't removed\n"
          + "9 words in 4 stems (3 added, 2 removed)\n",
      }
  })
}

test "a request that makes no sense is refused" with scenarios {
  with_tool(() => {
    write_file("list", "git\npull request\n")
    expect run_command("pack en.aff -a list")
      == refused("list:2: a word can't contain a space or a tab")
    expect run_command("pack en.aff --add-word 'a b'")
      == refused("\"a b\": a word can't contain a space or a tab")
    expect run_command("pack en.aff --remove-word ''") == refused("a word can't be empty")
    expect run_command("pack en.aff --add-word a --remove-word a")
      == refused("can't both add and remove a")
  })
}

test "a dictionary isn't taken for a list" with scenarios {
  with_tool(() => {
    write_file("other.dic", "2\nAPI/S\ncache/S\n")
    expect run_command(
      "pack en.aff {each("", "en.dic -o en.dic")} {each("--add", "--remove")} other.dic"
    )
      == refused(
        "other.dic:1: this looks like a dictionary. Use `expand` to make a list of its words"
      )
    expect read_file("en.dic") == old_dictionary
  })
}

test "no dictionary passes as a list, but its other lines do, under any other number" (job: Job)
    with scenarios {
  whole = job.plan().dictionary
  (count, some(stems)) = whole.cut('\n') else panic("the model writes a count")
  with_tool(() => {
    write_file("job.aff", job.language.file())
    write_file("job.dic", whole)
    packed = run_command("pack job.aff job.dic").stdout
    for file in [
      whole,
      packed,
      "\u{feff}\n 00{count}\n{stems}".replace("\n", " \r\n\u{200b}\r\n"),
    ] {
      write_file("list", file)
      for option in ["--add", "--remove"] {
        outcome = run_command("pack en.aff {option} list")
        expect outcome.exit_code == 2 and outcome.stderr.contains("looks like a dictionary")
      }
    }

    size = stems.lines().size
    for first in [
      "{size + 1}",
      "{size - 1}",
      "+{size}",
      "{size}x",
      "1844674407370955161{size + 6}",
    ] {
      write_file("list", "{first}\n{stems}")
      write_file("one.dic", "1\n{first}\n")
      expect run_command("pack en.aff one.dic --remove list").stdout == "0\n"
    }
  })
}

const plural_rule = "SFX S Y 1\nSFX S 0 s .\n"

const iconv_rules =
  "SET UTF-8\nICONV 1\nICONV ’ '\n\nSFX S Y 2\nSFX S y ies [^aeiou]y\nSFX S 0 s [^y]\n"

test "a word that the checker won't match isn't added, even if it's there already" with scenarios {
  with_tool(() => {
    (rules, word, reason) = each(
      (iconv_rules, "don’t", "ICONV changes ’ to ' before it looks"),
      (plural_rule, "café", "it isn't ASCII, so add SET UTF-8 to the rules"),
      (iconv_rules, "API\u{200b}", "it has the invisible character U+200B"),
      (iconv_rules, "\u{2060}API", "it has the invisible character U+2060"),
      (iconv_rules, "\u{ad}", "it has the invisible character U+00AD"),
    )
    old_words = each("0\n", "1\n{word}\n")
    write_file("my.aff", rules)
    write_file("my.dic", old_words)
    write_file("pasted.txt", "cache\n\n{word}\n")
    message = "the checker won't match \"{word}\": {reason}"
    command = "pack my.aff my.dic" + each("", " -o my.dic")
    expect run_command("{command} --add-word {word}") == refused(message)
    expect run_command("{command} --add pasted.txt") == refused("pasted.txt:3: {message}")
    expect read_file("my.dic") == old_words
  })
}

test "a word is added if the checker will match it, and refused if not" (
  reading: Reading,
  scraps: Scraps,
) with scenarios {
  with_tool(() => {
    write_file("my.aff", reading.file() + plural_rule)

    // A drawn word seldom holds what's converted, so try those too.
    for tried in [copy scraps[..]] + reading.conversions.map(((from, _)) => from + scraps[1..]) {
      word = pasted(tried)
      write_file("list", word)
      outcome = run_command("pack my.aff --add-word {word} --add list -o new.dic --replace")
      if reading.matches(tried) {
        expect outcome.exit_code == 0 and run_command("expand my.aff new.dic").stdout == "{word}\n"
      } else {
        expect outcome.exit_code == 2 and outcome.stderr.contains("won't match \"{word}\"")
      }
    }
  })
}

test "words that the checker will match are added as they are" with scenarios {
  with_tool(() => {
    write_file("my.aff", iconv_rules)
    write_file("my.dic", "1\nquery/S\n")
    write_file("new.txt", "404\ndon't\ncafé\n")
    write_file("joiners.txt", "a\u{200c}b\n \u{200b}\u{2060}\na\u{200d}b\nutf16\n")
    expect run_command("pack my.aff my.dic --add new.txt").stdout
      == "4\n404\ncafé\ndon't\nquery/S\n"
    expect run_command("pack my.aff --add joiners.txt").stdout
      == "3\na\u{200c}b\na\u{200d}b\nutf16\n"
  })
}

test "a word that the checker won't match can still be kept, explained and removed" with scenarios {
  with_tool(() => {
    word = each("don’t", "café", "API\u{200b}", "a\u{2060}b", "a\u{ad}b")
    write_file("my.aff", "ICONV 1\nICONV ’ '\n" + plural_rule)
    write_file("my.dic", "1\n{word}\n")
    write_file("gone", word)
    expect run_command("pack my.aff my.dic --add-word z").stdout == "2\n{word}\nz\n"
    expect run_command("explain my.aff my.dic {word}").exit_code == 0
    expect run_command("pack my.aff my.dic --remove-word {word}").stdout == "0\n"
    expect run_command("pack my.aff my.dic --remove gone").stdout == "0\n"
  })
}

pub fn not_the_dictionary(out: Str) -> CommandResult {
  refused(
    "{out} isn't empty. Name it as DICTIONARY to update it, or give --replace to discard its words"
  )
}

test "pack warns if the dictionary seems to have lost some of its text" with scenarios {
  with_tool(() => {
    (file, sign) = each(
      ("3\nAPI/S\n", "its count is 3, but it has 1 stem"),
      ("1\nAPI/S", "its last line isn't ended"),
      ("404\nAPI\nAPIs\n", "its count is 404, but it has 2 stems"),  // This is a plain list.
    )
    write_file("old.dic", file)
    stderr = "affixpack: warning: words may be missing from old.dic, as {sign}\n"
      + "2 words in 1 stem (0 added, 0 removed)\n"
    expect run_command("pack en.aff old.dic") == CommandResult { stdout: "1\nAPI/S\n", stderr }
    expect run_command("pack en.aff old.dic -o old.dic") == CommandResult { stderr }
  })
}

test "wherever a dictionary is cut, pack doesn't lose words in silence" (job: Job, position: u16)
    with scenarios {
  whole = job.plan().dictionary
  with_tool(() => {
    write_file("job.aff", job.language.file())
    write_file("job.dic", whole)
    intact = run_command("pack job.aff job.dic")
    expect intact.exit_code == 0 and not intact.stderr.contains("warning")

    write_file("job.dic", damaged(whole, position, none))
    cut = run_command("pack job.aff job.dic")
    expect cut.exit_code == 2 or cut.stderr.contains("words may be missing from job.dic")
  })
}

pub const tech_dictionary = "6\n1/n1\n1th/tc\ndamn/!DS\ndeploy/DRS\nkubectl/K\nwhitelist/SF\n"

pub const mark_options: List<Text> = ["keepcase", "nosuggest", "forbid", "unmark"]

test "a word that the checker won't match can be unmarked, but not marked" with scenarios {
  with_tool(marked_english_file + "ICONV 1\nICONV ’ '\n", "1\ndon’t/K\n", () => {
    write_file("list", "don’t\n")
    option = each(mark_options)
    outcome = run_command("pack en.aff en.dic --{option}" + each("-word don’t", " list"))
    if option == "unmark" {
      expect outcome.stdout == "1\ndon’t\n"
    } else {
      expect outcome is CommandResult { exit_code: 2, stdout: "", .. }
      expect outcome.stderr.contains("won't match \"don’t\"")
    }
  })
}

test "a list of marks can't be a dictionary" with scenarios {
  with_tool(marked_english_file, tech_dictionary, () => {
    outcome = run_command("pack en.aff --{each(mark_options)} en.dic")
    expect outcome.stderr.contains("looks like a dictionary")
  })
}

pub const sync_command = "pack en.aff en.dic --sync words.txt"

test "explain exits with 1 if any word isn't accepted" with scenarios {
  with_tool(() => {
    stem = "API: the stem of API/S\n"
    expect run_command("explain en.aff en.dic API") == CommandResult { stdout: stem }
    expect run_command("explain en.aff en.dic key API")
      == CommandResult { exit_code: 1, stdout: "key: not in the dictionary\n" + stem }
    expect run_command("explain en.aff en.dic ''") == refused("a word can't be empty")
  })
}

test "a reader that goes away ends the tool with 141" with scenarios {
  with_tool(() => {
    process = start_command("expand en.aff en.dic")
    process.close_output()
    expect process.wait_for_exit(1m) == 141
  })
}

// Changes one byte of a valid input, or truncates the input there.
pub fn damaged(file: Str, position: u16, new_byte: u8?) -> List<u8> {
  var bytes = copy file.bytes
  index = Int(position) % bytes.size
  if new_byte is some(byte) { bytes[index] = byte } else { bytes.truncate(index) }
  bytes
}

test "a damaged file is read or refused, with no panic or hang" (position: u16, new_byte: u8?) {
  _ = tasks.isolated(limits: tasks.Limits { cpu: :total(1s), memory: 1 << 28 }, () => {
    _ = affixes.parse(damaged(english_file, position, new_byte)) catch _ {}
    _ = stem_file.parse(english(), damaged(old_dictionary, position, new_byte)) catch _ {}
  })
}

test "pack removes a list's words, even from a dictionary whose count is stale" with scenarios {
  with_tool(marked_english_file, "5\nAPI/S\nload/DRS\n", () => {
    write_file("gone.txt", "reloads\napi\n")
    expect run_command("pack en.aff en.dic --remove gone.txt") == CommandResult {
      stdout: "3\nAPI/S\nload/DS\nreload/D\n",
      stderr: "affixpack: warning: words may be missing from en.dic, "
        + "as its count is 5, but it has 2 stems\n"
        + "affixpack: warning: api wasn't in the dictionary, so it wasn't removed\n"
        + "7 words in 3 stems (0 added, 1 removed)\n",
    }
  })
}

test "explain shows both of a word's affixes, or offers the word in another case" with scenarios {
  with_tool(marked_english_file, "2\nAPI/S\nquery/RS\n", () => {
    expect run_command("explain en.aff en.dic requeries apis querys") == CommandResult {
      exit_code: 1,
      stdout: "requeries: formed from query/RS\n"
        + "  query -> queries: suffix S replaces \"y\" with \"ies\", "
        + "as the word ends with [^aeiou]y (rules line 9)\n"
        + "  queries -> requeries: prefix R adds \"re\" (rules line 5)\n"
        + "apis: not in the dictionary, which has APIs\n"
        + "querys: not in the dictionary\n",
    }
  })
}

test "pack writes long flags, and heeds a FULLSTRIP that comes after its rule" with scenarios {
  rules = "FLAG long\nPFX Nn N 1\nPFX Nn 0 non .\nSFX Pl Y 1\nSFX Pl 0 s .\n"
    + "SFX Pt Y 1\nSFX Pt go went go\nFULLSTRIP\n"
  with_tool(rules, () => {
    write_file("words.txt", "went\ngo\nnonblock\nblocks\nblock\n")
    expect run_command("pack en.aff --add words.txt") == CommandResult {
      stdout: "2\nblock/NnPl\ngo/Pt\n",
      stderr: "5 words in 2 stems (5 added, 0 removed)\n",
    }
  })
}

test "a SET line with a comment allows any letter, but doesn't stand in for a rule" with scenarios {
  with_tool("SET UTF-8 # note\n" + plural_rule, () => {
    expect run_command("pack en.aff --add-word café --add-word cafés")
      == CommandResult { stdout: "1\ncafé/S\n", stderr: "2 words in 1 stem (2 added, 0 removed)\n" }
    write_file("en.aff", "SET UTF-8 # note\nSFX S Y 0\n")
    expect run_command("pack en.aff --add-word cafe") == not_rules("en.aff")
  })
}
