// Which words and lists `pack` takes, and which it refuses.
import server/scenarios { CommandResult, read_file, run_command, write_file }
import ../main { mark_options, old_dictionary, plural_rule, refused, tech_dictionary, with_tool }
import ../model { Job, Reading, Scraps, pasted }
import ../samples { marked_english_file }

test "a request that makes no sense is refused" with scenarios {
  with_tool(() => {
    write_file("list", "git\npull request\n")
    expect run_command("pack en.aff -a list")
      == refused("list:2: a word can't contain a space or a tab")
    expect run_command("pack en.aff --add-word 'a b'")
      == refused("\"a b\": a word can't contain a space or a tab")
    expect run_command("pack en.aff --remove-word ''") == refused("a word can't be empty")
    expect run_command("pack en.aff --add-word a --remove-word a")
      == refused("can't both add and remove a")
  })
}

test "a dictionary isn't taken for a list" with scenarios {
  with_tool(() => {
    write_file("other.dic", "2\nAPI/S\ncache/S\n")
    expect run_command(
      "pack en.aff {each("", "en.dic -o en.dic")} {each("--add", "--remove")} other.dic"
    )
      == refused(
        "other.dic:1: this looks like a dictionary. Use `expand` to make a list of its words"
      )
    expect read_file("en.dic") == old_dictionary
  })
}

test "a list of marks can't be a dictionary" with scenarios {
  with_tool(marked_english_file, tech_dictionary, () => {
    outcome = run_command("pack en.aff --{each(mark_options)} en.dic")
    expect outcome.stderr.contains("looks like a dictionary")
  })
}

test "no dictionary passes as a list, but its other lines do, under any other number" (job: Job)
    with scenarios {
  whole = job.plan().dictionary
  (count, some(stems)) = whole.cut('\n') else panic("the model writes a count")
  with_tool(() => {
    write_file("job.aff", job.language.file())
    write_file("job.dic", whole)
    packed = run_command("pack job.aff job.dic").stdout
    for file in [
      whole,
      packed,
      "\u{feff}\n 00{count}\n{stems}".replace("\n", " \r\n\u{200b}\r\n"),
    ] {
      write_file("list", file)
      for option in ["--add", "--remove"] {
        outcome = run_command("pack en.aff {option} list")
        expect outcome.exit_code == 2 and outcome.stderr.contains("looks like a dictionary")
      }
    }

    size = stems.lines().size
    for first in [
      "{size + 1}",
      "{size - 1}",
      "+{size}",
      "{size}x",
      "1844674407370955161{size + 6}",
    ] {
      write_file("list", "{first}\n{stems}")
      write_file("one.dic", "1\n{first}\n")
      expect run_command("pack en.aff one.dic --remove list").stdout == "0\n"
    }
  })
}

const iconv_rules =
  "SET UTF-8\nICONV 1\nICONV ’ '\n\nSFX S Y 2\nSFX S y ies [^aeiou]y\nSFX S 0 s [^y]\n"

test "a word that the checker won't match isn't added, even if it's there already" with scenarios {
  with_tool(() => {
    (rules, word, reason) = each(
      (iconv_rules, "don’t", "ICONV changes ’ to ' before it looks"),
      (plural_rule, "café", "it isn't ASCII, so add SET UTF-8 to the rules"),
      (iconv_rules, "API\u{200b}", "it has the invisible character U+200B"),
      (iconv_rules, "\u{2060}API", "it has the invisible character U+2060"),
      (iconv_rules, "\u{ad}", "it has the invisible character U+00AD"),
    )
    old_words = each("0\n", "1\n{word}\n")
    write_file("my.aff", rules)
    write_file("my.dic", old_words)
    write_file("pasted.txt", "cache\n\n{word}\n")
    message = "the checker won't match \"{word}\": {reason}"
    command = "pack my.aff my.dic" + each("", " -o my.dic")
    expect run_command("{command} --add-word {word}") == refused(message)
    expect run_command("{command} --add pasted.txt") == refused("pasted.txt:3: {message}")
    expect read_file("my.dic") == old_words
  })
}

test "a word is added if the checker will match it, and refused if not" (
  reading: Reading,
  scraps: Scraps,
) with scenarios {
  with_tool(() => {
    write_file("my.aff", reading.file() + plural_rule)

    // A drawn word seldom holds what's converted, so try those too.
    for tried in [copy scraps[..]] + reading.conversions.map(((from, _)) => from + scraps[1..]) {
      word = pasted(tried)
      write_file("list", word)
      outcome = run_command("pack my.aff --add-word {word} --add list -o new.dic --replace")
      if reading.matches(tried) {
        expect outcome.exit_code == 0 and run_command("expand my.aff new.dic").stdout == "{word}\n"
      } else {
        expect outcome.exit_code == 2 and outcome.stderr.contains("won't match \"{word}\"")
      }
    }
  })
}

test "words that the checker will match are added as they are" with scenarios {
  with_tool(() => {
    write_file("my.aff", iconv_rules)
    write_file("my.dic", "1\nquery/S\n")
    write_file("new.txt", "404\ndon't\ncafé\n")
    write_file("joiners.txt", "a\u{200c}b\n \u{200b}\u{2060}\na\u{200d}b\nutf16\n")
    expect run_command("pack my.aff my.dic --add new.txt").stdout
      == "4\n404\ncafé\ndon't\nquery/S\n"
    expect run_command("pack my.aff --add joiners.txt").stdout
      == "3\na\u{200c}b\na\u{200d}b\nutf16\n"
  })
}

test "a word that the checker won't match can still be kept, explained and removed" with scenarios {
  with_tool(() => {
    word = each("don’t", "café", "API\u{200b}", "a\u{2060}b", "a\u{ad}b")
    write_file("my.aff", "ICONV 1\nICONV ’ '\n" + plural_rule)
    write_file("my.dic", "1\n{word}\n")
    write_file("gone", word)
    expect run_command("pack my.aff my.dic --add-word z").stdout == "2\n{word}\nz\n"
    expect run_command("explain my.aff my.dic {word}").exit_code == 0
    expect run_command("pack my.aff my.dic --remove-word {word}").stdout == "0\n"
    expect run_command("pack my.aff my.dic --remove gone").stdout == "0\n"
  })
}

test "a word that the checker won't match can be unmarked, but not marked" with scenarios {
  with_tool(marked_english_file + "ICONV 1\nICONV ’ '\n", "1\ndon’t/K\n", () => {
    write_file("list", "don’t\n")
    option = each(mark_options)
    outcome = run_command("pack en.aff en.dic --{option}" + each("-word don’t", " list"))
    if option == "unmark" {
      expect outcome.stdout == "1\ndon’t\n"
    } else {
      expect outcome is CommandResult { exit_code: 2, stdout: "", .. }
      expect outcome.stderr.contains("won't match \"don’t\"")
    }
  })
}
