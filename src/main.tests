// These tests run the real main on a simulated machine.
import tasks
import server/scenarios {
  CommandResult, check_all_or_nothing, check_concurrent, main_host, read_file, run_command,
  start_command, write_file,
}
import ./model { Family, Glyph, Job, Language, ModelLine, ModelRule, Reading, Scraps, pasted }
import ./samples { english, english_file, marked_english_file }
import ./tagged { Action, Standings, Tag, TaggedJob, is_accepted }

pub const old_dictionary = "2\nAPI/S\nlock/DSU\n"

// Runs the scene on a machine that has the tool, these rules in en.aff and this dictionary in
// en.dic.
pub fn with_tool(rules: Str = english_file, dictionary: Str = old_dictionary, scene: fn()) {
  files: List<(Str, [u8])> = [("en.aff", rules), ("en.dic", dictionary)]
  scenarios.run(main, autostart: false, files: files, scene)
}

pub fn refused(message: Str) -> CommandResult {
  CommandResult { exit_code: 2, stderr: "affixpack: {message}\n" }
}

test "expand prints the words in order" with scenarios {
  with_tool(() => {
    expect run_command("expand en.aff en.dic")
      == CommandResult { stdout: "API\nAPIs\nlock\nlocked\nlocks\nunlock\nunlocked\nunlocks\n" }
  })
}

test "a bad file is named, with the line" with scenarios {
  with_tool(() => {
    write_file("bad.aff", "\nSFX S Y 1\n")
    expect run_command("expand bad.aff en.dic")
      == refused("bad.aff:2: this header counts 1, but the group has 0")
    expect run_command("expand en.aff en.aff")
      == refused("en.aff:1: a dictionary has to begin with its number of stems")
    expect run_command("pack en.dic --add-word key")
      == refused("en.dic:1: this looks like a dictionary, but the rules have to come first")
    expect run_command("expand en.aff none.dic") == refused("none.dic: no such file or folder")
  })
}

fn not_rules(file: Str) -> CommandResult {
  refused(
    "{file} has neither a PFX or SFX rule nor a line that says just SET UTF-8. "
      + "Name the rules first"
  )
}

test "leaving out the rules doesn't empty the dictionary" with scenarios {
  with_tool(() => {
    write_file("words.txt", "API\nAPIs\n")
    expect run_command("pack words.txt --out en.dic --replace") == not_rules("words.txt")
    expect read_file("en.dic") == old_dictionary
  })
}

test "no list of words passes as the rules, even if its words are theirs" (
  language: Language,
  listed: List<Scraps>,
) with scenarios {
  keywords = each("", "UTF-8 FULLSTRIP KEEPCASE K", language.file())
  list = listed.map(word => pasted(word)) + keywords.words().map(word => "{word}")
  with_tool(() => {
    write_file("list", list.join(each("\n", "\r\n")))
    outcome = run_command("pack list --out en.dic --replace")
    expect outcome.exit_code == 2 and outcome.stderr.starts_with("affixpack: list")
    expect read_file("en.dic") == old_dictionary
  })
}

test "only pack needs a rule or a line that says just SET UTF-8" with scenarios {
  with_tool(() => {
    write_file(
      "my.aff",
      each(
        "",
        "KEEPCASE K\n",
        "SFX S Y 0\n",
        "# SET UTF-8\n",
        "SET UTF-8 # a note\n",
        "SET UTF-8\rSFX S Y 1\rSFX S 0 s .\r",
      ),
    )
    write_file("plain.dic", "2\nnpm\nAPI\n")
    expect run_command("pack my.aff plain.dic") == not_rules("my.aff")
    expect run_command("expand my.aff plain.dic") == CommandResult { stdout: "API\nnpm\n" }
    expect run_command("explain my.aff plain.dic npm").exit_code == 0
  })
}

test "pack takes rules that have either a rule or a line that says just SET UTF-8" with scenarios {
  with_tool(() => {
    write_file(
      "my.aff",
      each(
        "SET UTF-8",
        "SET  UTF-8 \r\nKEEPCASE K\r\n",
        "\u{feff} SET\tUTF-8\n",
        "SET UTF-8 # a note\nSET UTF-8\n",
        "PFX U Y 1\nPFX U 0 un\n",
        "SFX S N 1\nSFX S 0 s .\n",
      ),
    )
    expect run_command("pack my.aff --add-word npm").stdout == "1\nnpm\n"
  })
}

test "pack turns a plain list into stems" with scenarios {
  with_tool(() => {
    write_file("list", "queries\nTCP/IP\nquery\n")
    expect run_command("pack en.aff --add list") == CommandResult {
      stdout: "2\nTCP\\/IP\nquery/S\n",
      stderr: "3 words in 2 stems (3 added, 0 removed)\n",
    }
  })
}

test "pack takes any number of lists and single words" with scenarios {
  with_tool(() => {
    write_file("one", "key\n")
    write_file("two", "keys\n")
    write_file("gone", "APIs\napi\n")
    expect run_command(
      "pack en.aff en.dic -a one -a two -r gone --add-word keyed --remove-word unlocks"
    )
      == CommandResult {
        stdout: "4\nAPI\nkey/DS\nlock/DS\nunlock/D\n",
        stderr: "affixpack: warning: api wasn't in the dictionary, so it wasn't removed\n"
          + "9 words in 4 stems (3 added, 2 removed)\n",
      }
  })
}

// A list that would count its own lines has them twice.
fn write_list(name: Str, list: Str) {
  is_counted = list.starts_with("{list.lines().size - 1}\n")
  write_file(name, list.repeat(if is_counted { 2 } else { 1 }))
}

// Puts the words on the command line and in two lists by turns, and returns the arguments. A word
// that looks blank can't go in a list.
fn scattered(option: Str, words: Set<Text>) -> Text {
  var arguments = "", lists: List<Text> = ["", ""]
  for index, word in words.keys() {
    if index % 3 == 2 or word.is_blank() {
      arguments.add(" --{option}-word '{word}'")
    } else {
      lists[index % 3].add("{word}\n")
    }
  }

  for index, list in lists {
    write_list("{option}{index}", list)
    arguments.add(" --{option} {option}{index}")
  }

  arguments
}

test "pack prints and saves the words that were asked for, and expand lists them" (job: Job)
    with scenarios {
  (language, plan) = (job.language, job.plan())
  with_tool(() => {
    write_file("job.aff", language.file())
    write_file("job.dic", plan.dictionary)
    start = "pack job.aff job.dic" + scattered("remove", plan.remove)

    // A word with a zero-width space can be kept or removed, but not added.
    barred = plan.add.filter(word => word.contains("\u{200b}"))
    if not barred.is_empty() {
      outcome = run_command(start + scattered("add", plan.add) + " -o job.dic")
      expect outcome.exit_code == 2 and outcome.stderr.contains("U+200B")
      expect read_file("job.dic") == plan.dictionary
    }

    old_words = language.words_of(language.read(plan.dictionary))
    approved = plan.approved.difference(barred.difference(old_words))
    command = start + scattered("add", plan.add.difference(barred))
    printed = run_command(command)
    expect printed.exit_code == 0
    expect language.words_of(language.read(printed.stdout)) == approved
    expect run_command(command + " -o job.dic") == CommandResult { stderr: printed.stderr }
    expect read_file("job.dic") == printed.stdout
    expect run_command("expand job.aff job.dic")
      == CommandResult { stdout: approved.keys().sorted().map(word => word + "\n").join("") }
  })
}

test "a request that makes no sense is refused" with scenarios {
  with_tool(() => {
    write_file("list", "git\npull request\n")
    expect run_command("pack en.aff -a list")
      == refused("list:2: a word can't contain a space or a tab")
    expect run_command("pack en.aff --add-word 'a b'")
      == refused("\"a b\": a word can't contain a space or a tab")
    expect run_command("pack en.aff --remove-word ''") == refused("a word can't be empty")
    expect run_command("pack en.aff --add-word a --remove-word a")
      == refused("can't both add and remove a")
  })
}

test "a dictionary isn't taken for a list" with scenarios {
  with_tool(() => {
    write_file("other.dic", "2\nAPI/S\ncache/S\n")
    expect run_command(
      "pack en.aff {each("", "en.dic -o en.dic")} {each("--add", "--remove")} other.dic"
    )
      == refused(
        "other.dic:1: this looks like a dictionary. Use `expand` to make a list of its words"
      )
    expect read_file("en.dic") == old_dictionary
  })
}

test "no dictionary passes as a list, but its other lines do, under any other number" (job: Job)
    with scenarios {
  whole = job.plan().dictionary
  (count, some(stems)) = whole.cut('\n') else panic("the model writes a count")
  with_tool(() => {
    write_file("job.aff", job.language.file())
    write_file("job.dic", whole)
    packed = run_command("pack job.aff job.dic").stdout
    for file in [
      whole,
      packed,
      "\u{feff}\n 00{count}\n{stems}".replace("\n", " \r\n\u{200b}\r\n"),
    ] {
      write_file("list", file)
      for option in ["--add", "--remove"] {
        outcome = run_command("pack en.aff {option} list")
        expect outcome.exit_code == 2 and outcome.stderr.contains("looks like a dictionary")
      }
    }

    size = stems.lines().size
    for first in [
      "{size + 1}",
      "{size - 1}",
      "+{size}",
      "{size}x",
      "1844674407370955161{size + 6}",
    ] {
      write_file("list", "{first}\n{stems}")
      write_file("one.dic", "1\n{first}\n")
      expect run_command("pack en.aff one.dic --remove list").stdout == "0\n"
    }
  })
}

const plural_rule = "SFX S Y 1\nSFX S 0 s .\n"

const iconv_rules =
  "SET UTF-8\nICONV 1\nICONV ’ '\n\nSFX S Y 2\nSFX S y ies [^aeiou]y\nSFX S 0 s [^y]\n"

test "a word that the checker won't match isn't added, even if it's there already" with scenarios {
  with_tool(() => {
    (rules, word, reason) = each(
      (iconv_rules, "don’t", "ICONV changes ’ to ' before it looks"),
      (plural_rule, "café", "it isn't ASCII, so add SET UTF-8 to the rules"),
      (iconv_rules, "API\u{200b}", "it has the invisible character U+200B"),
      (iconv_rules, "\u{2060}API", "it has the invisible character U+2060"),
      (iconv_rules, "\u{ad}", "it has the invisible character U+00AD"),
    )
    old_words = each("0\n", "1\n{word}\n")
    write_file("my.aff", rules)
    write_file("my.dic", old_words)
    write_file("pasted.txt", "cache\n\n{word}\n")
    message = "the checker won't match \"{word}\": {reason}"
    command = "pack my.aff my.dic" + each("", " -o my.dic")
    expect run_command("{command} --add-word {word}") == refused(message)
    expect run_command("{command} --add pasted.txt") == refused("pasted.txt:3: {message}")
    expect read_file("my.dic") == old_words
  })
}

test "a word is added if the checker will match it, and refused if not" (
  reading: Reading,
  scraps: Scraps,
) with scenarios {
  with_tool(() => {
    write_file("my.aff", reading.file() + plural_rule)

    // A drawn word seldom holds what's converted, so try those too.
    for tried in [copy scraps[..]] + reading.conversions.map(((from, _)) => from + scraps[1..]) {
      word = pasted(tried)
      write_file("list", word)
      outcome = run_command("pack my.aff --add-word {word} --add list -o new.dic --replace")
      if reading.matches(tried) {
        expect outcome.exit_code == 0 and run_command("expand my.aff new.dic").stdout == "{word}\n"
      } else {
        expect outcome.exit_code == 2 and outcome.stderr.contains("won't match \"{word}\"")
      }
    }
  })
}

test "words that the checker will match are added as they are" with scenarios {
  with_tool(() => {
    write_file("my.aff", iconv_rules)
    write_file("my.dic", "1\nquery/S\n")
    write_file("new.txt", "404\ndon't\ncafé\n")
    write_file("joiners.txt", "a\u{200c}b\n \u{200b}\u{2060}\na\u{200d}b\nutf16\n")
    expect run_command("pack my.aff my.dic --add new.txt").stdout
      == "4\n404\ncafé\ndon't\nquery/S\n"
    expect run_command("pack my.aff --add joiners.txt").stdout
      == "3\na\u{200c}b\na\u{200d}b\nutf16\n"
  })
}

test "a word that the checker won't match can still be kept, explained and removed" with scenarios {
  with_tool(() => {
    word = each("don’t", "café", "API\u{200b}", "a\u{2060}b", "a\u{ad}b")
    write_file("my.aff", "ICONV 1\nICONV ’ '\n" + plural_rule)
    write_file("my.dic", "1\n{word}\n")
    write_file("gone", word)
    expect run_command("pack my.aff my.dic --add-word z").stdout == "2\n{word}\nz\n"
    expect run_command("explain my.aff my.dic {word}").exit_code == 0
    expect run_command("pack my.aff my.dic --remove-word {word}").stdout == "0\n"
    expect run_command("pack my.aff my.dic --remove gone").stdout == "0\n"
  })
}

pub fn not_the_dictionary(out: Str) -> CommandResult {
  refused(
    "{out} isn't empty. Name it as DICTIONARY to update it, or give --replace to discard its words"
  )
}

test "pack warns if the dictionary seems to have lost some of its text" with scenarios {
  with_tool(() => {
    (file, sign) = each(
      ("3\nAPI/S\n", "its count is 3, but it has 1 stem"),
      ("1\nAPI/S", "its last line isn't ended"),
      ("404\nAPI\nAPIs\n", "its count is 404, but it has 2 stems"),  // This is a plain list.
    )
    write_file("old.dic", file)
    stderr = "affixpack: warning: words may be missing from old.dic, as {sign}\n"
      + "2 words in 1 stem (0 added, 0 removed)\n"
    expect run_command("pack en.aff old.dic") == CommandResult { stdout: "1\nAPI/S\n", stderr }
    expect run_command("pack en.aff old.dic -o old.dic") == CommandResult { stderr }
  })
}

test "wherever a dictionary is cut, pack doesn't lose words in silence" (job: Job, position: u16)
    with scenarios {
  whole = job.plan().dictionary
  with_tool(() => {
    write_file("job.aff", job.language.file())
    write_file("job.dic", whole)
    intact = run_command("pack job.aff job.dic")
    expect intact.exit_code == 0 and not intact.stderr.contains("warning")

    write_file("job.dic", damaged(whole, position, none))
    cut = run_command("pack job.aff job.dic")
    expect cut.exit_code == 2 or cut.stderr.contains("words may be missing from job.dic")
  })
}

pub const tech_dictionary = "6\n1/n1\n1th/tc\ndamn/!DS\ndeploy/DRS\nkubectl/K\nwhitelist/SF\n"
const mixed_dictionary = "8\n1/n1\n1th/tc\ncache/S\ncaches/F\nkubectl/!K\npod/SF\npods\nnode/S\n"

test "pack keeps the marks that are there" with scenarios {
  with_tool(marked_english_file, tech_dictionary, () => {
    expect run_command("pack en.aff en.dic --add-word kubectls --add-word damn") == CommandResult {
      stdout: "8\n1/n1\n1th/tc\ndamn/DS!\ndeploy/DRS\nkubectl/K\nkubectls\nwhitelist/F\nwhitelists/F\n",
      stderr: "12 words in 8 stems (1 added, 0 removed)\n",
    }
  })
}

pub const mark_options: List<Text> = ["keepcase", "nosuggest", "forbid", "unmark"]

test "pack gives marks, from lists and single words" with scenarios {
  with_tool(marked_english_file, tech_dictionary, () => {
    write_file("names.txt", "pod\npods\ndamns\n")
    expect run_command(
      "pack en.aff en.dic --keepcase names.txt --nosuggest-word kubectl"
        + " --forbid-word deployed --forbid-word redeployed"
    )
      == CommandResult {
        stdout: "11\n1/n1\n1th/tc\ndamn/D!\ndamns/K!\ndeploy/RS\ndeployed/F\nkubectl/K!\npod/SK\n"
          + "redeployed/F\nwhitelist/F\nwhitelists/F\n",
        stderr: "11 words in 11 stems (2 added, 2 removed)\n",
      }
  })
}

test "a forbidden word is only added along with --unmark" with scenarios {
  with_tool(marked_english_file, tech_dictionary, () => {
    command = "pack en.aff en.dic --add-word whitelist"
    expect run_command(command)
      == refused("can't add whitelist, as it's forbidden. Use --unmark to allow it again")
    expect run_command(
      command
        + " --unmark-word whitelist --remove-word whitelists --unmark-word kubectl"
        + " --remove-word damn"
    )
      == CommandResult {
        stdout: "8\n1/n1\n1th/tc\ndamned/!\ndamns/!\ndeploy/DRS\nkubectl\nwhitelist\nwhitelists/F\n",
        stderr: "affixpack: warning: whitelists wasn't in the dictionary, so it wasn't removed\n"
          + "11 words in 8 stems (1 added, 1 removed)\n",
      }
  })
}

test "unmarking a word that has no marks is a warning" with scenarios {
  with_tool(() => {
    expect run_command("pack en.aff en.dic --unmark-word API") == CommandResult {
      stdout: old_dictionary,
      stderr: "affixpack: warning: API had no marks, so it wasn't unmarked\n"
        + "8 words in 2 stems (0 added, 0 removed)\n",
    }
  })
}

test "a mark that the rules don't declare is refused, with its setting" with scenarios {
  with_tool(() => {
    (option, setting) =
      each(("keepcase", "KEEPCASE"), ("nosuggest", "NOSUGGEST"), ("forbid", "FORBIDDENWORD"))
    expect run_command("pack en.aff --{option}-word kubectl")
      == refused("can't mark kubectl, as the rules have no {setting} line with a flag of its own")
  })
}

test "a word that the checker won't match can be unmarked, but not marked" with scenarios {
  with_tool(marked_english_file + "ICONV 1\nICONV ’ '\n", "1\ndon’t/K\n", () => {
    write_file("list", "don’t\n")
    option = each(mark_options)
    outcome = run_command("pack en.aff en.dic --{option}" + each("-word don’t", " list"))
    if option == "unmark" {
      expect outcome.stdout == "1\ndon’t\n"
    } else {
      expect outcome is CommandResult { exit_code: 2, stdout: "", .. }
      expect outcome.stderr.contains("won't match \"don’t\"")
    }
  })
}

test "a list of marks can't be a dictionary" with scenarios {
  with_tool(marked_english_file, tech_dictionary, () => {
    outcome = run_command("pack en.aff --{each(mark_options)} en.dic")
    expect outcome.stderr.contains("looks like a dictionary")
  })
}

test "expand leaves out the words that are forbidden or only in compounds" with scenarios {
  with_tool(marked_english_file, mixed_dictionary, () => {
    expect run_command("expand en.aff en.dic")
      == CommandResult { stdout: "1\ncache\nkubectl\nnode\nnodes\npods\n" }
  })
}

test "expand --only lists the words that have a mark" with scenarios {
  (dictionary, mark, stdout) = each(
    (mixed_dictionary, "forbidden", "caches\npod\n"),
    (tech_dictionary, "keepcase", "kubectl\n"),
    (tech_dictionary, "nosuggest", "damn\ndamned\ndamns\n"),
  )
  with_tool(marked_english_file, dictionary, () => {
    expect run_command("expand en.aff en.dic --only {mark}") == CommandResult { stdout }
  })
}

test "expand --only refuses an unknown mark, but not one that the rules lack" with scenarios {
  with_tool(() => {
    outcome = run_command("expand en.aff en.dic --only {each("forbid", "KEEPCASE", "''")}")
    expect outcome is CommandResult { exit_code: 2, stdout: "", .. }
    expect run_command("expand en.aff en.dic --only keepcase") == CommandResult {}
  })
}

test "explain shows a word's marks, and exits with 1 if it isn't accepted" with scenarios {
  with_tool(marked_english_file, mixed_dictionary, () => {
    kubectl = "kubectl: the stem of kubectl/!K\nkubectl: keepcase, nosuggest\n"
    expect run_command("explain en.aff en.dic kubectl") == CommandResult { stdout: kubectl }
    expect run_command("explain en.aff en.dic 1").exit_code == 0
    for word in ["caches", "1th", "11th"] {
      expect run_command("explain en.aff en.dic {word}").exit_code == 1
    }

    expect run_command("explain en.aff en.dic kubectl caches 1th node") == CommandResult {
      exit_code: 1,
      stdout: kubectl
        + "caches: formed from cache/S\n"
        + "  cache -> caches: suffix S adds \"s\", as the word ends with [^y] (rules line 11)\n"
        + "caches: the stem of caches/F\ncaches: forbidden\n"
        + "1th: the stem of 1th/tc\n1th: only in compounds\n"
        + "node: the stem of node/S\n",
    }
  })
}

fn listing(standings: Standings, is_wanted: fn([Tag]) -> Bool) -> CommandResult {
  listed = standings.filter((_, tags) => is_wanted(tags)).keys().sorted()
  CommandResult { stdout: listed.map(word => word + "\n").join("") }
}

test "expand and explain give each word the marks that the model does" (job: TaggedJob)
    with scenarios {
  with_tool(() => {
    write_file("job.aff", job.rules())
    write_file("job.dic", job.language.write(job.lines()))
    expanded = run_command("expand job.aff job.dic")
    standings = job.read(job.lines()) else {
      expect expanded.exit_code == 2 and expanded.stderr.contains("has compound flags")
      return
    }

    expect expanded == listing(standings, is_accepted)
    for mark in Tag.all.filter(tag => tag.is_mark) {
      expect run_command("expand job.aff job.dic --only {mark.name}")
        == listing(standings, tags => tags.has(mark))
    }

    for (word, _) in job.request() {
      tags = standings.get(word) else continue
      explained = run_command("explain job.aff job.dic '{word}'")
      expect explained.exit_code == if is_accepted(tags) { 0 } else { 1 }
      names = tags.filter(tag => tag.is_mark).map(tag => tag.name).join(", ")
      note = if tags.has(:fragment) { "only in compounds" } else { names }
      last = explained.stdout.lines().last() else panic("a word has an answer")
      if note.is_empty() {
        expect last.starts_with("  ") or last.starts_with("{word}: the stem of ")
      } else {
        expect last == "{word}: {note}"
      }
    }
  })
}

// Packs each set of marks as a dictionary of its own that has none, and puts the marks back on.
fn expected_lines(job: TaggedJob, standings: Standings) -> List<ModelLine> {
  var lines = job.lines().filter(line => job.tags_on(line).any(tag => not tag.is_mark))
  for tags, group in standings.keys().group_by(word => copy standings[word]) {
    if tags.any(tag => not tag.is_mark) { continue }
    var bare = group.map(stem => ModelLine { stem, flags: [] })
    if not tags.has(:forbidden) {
      write_file("bare.dic", job.language.write(bare))
      bare = job.language.read(run_command("pack job.aff bare.dic").stdout)
    }

    lines += bare.map(line => ModelLine {
      ..line,
      flags: line.flags + tags.map(tag => job.flag(tag)),
    })
  }

  lines.sorted_by(line => line.stem[..])
}

fn expect_packed_as_modeled(job: TaggedJob, list: List<Text>? = none) {
  with_tool(() => {
    old_file = job.language.write(job.lines())
    write_file("job.aff", job.rules())
    write_file("job.dic", old_file)
    var options = job.request().map(((word, action)) => " --{action.name}-word '{word}'").join("")
    if list is some(listed) {
      write_list("list", listed.map(word => word + "\n").join(""))
      options.add(" --sync list")
    }

    outcome = run_command("pack job.aff job.dic -o job.dic" + options)
    (some(before), some(after)) = (job.read(job.lines()), job.outcome(list)) else {
      expect outcome.exit_code == 2 and read_file("job.dic") == old_file
      return
    }

    lines = expected_lines(job, after)
    if lines.any(line => line.stem.ends_with("\\") and not line.flags.is_empty()) {
      expect outcome.exit_code == 2 and outcome.stderr.contains("would lose its marks")
      return
    }

    expect outcome.exit_code == 0 and read_file("job.dic") == job.language.write(lines)
    expect job.read(lines) == after
    (was, now) = (tagged.accepted_in(before), tagged.accepted_in(after))
    gone = was.difference(now).keys().sorted().map(word => "removed {word}\n")
    reported = if list is none { "" } else { gone.join("") }
    others = outcome.stderr.lines().filter(line => not line.starts_with("affixpack: warning: "))
    expect others.size == reported.lines().size + 1
    expect outcome.stderr.ends_with(
      "{reported}{now.size.with_noun("word", "words")} in {lines.size.with_noun("stem", "stems")} "
        + "({now.difference(was).size} added, {was.difference(now).size} removed)\n"
    )
  })
}

test "pack gives, keeps and clears marks as the model does, or refuses" (job: TaggedJob)
    with scenarios {
  expect_packed_as_modeled(job)
}

test "a sync gives, keeps and clears marks as the model does, or refuses" (
  job: TaggedJob,
  gaps: List<u8>,
  nearby: u8,
) with scenarios {
  expect_packed_as_modeled(job, job.edited_list(gaps.first_items(3), nearby))
}

// A stem that ends with `last` and then "a", and its relative without the "a". The stem's line has
// the tag at this position, or none if that's past the end.
fn small_job(last: Glyph, at: Int, edits: List<(u8, Action)>) -> TaggedJob {
  strip_a = ModelRule {
    flag: :a,
    is_prefix: false,
    combines: true,
    strip: :a,
    add: :empty,
    pattern: :a,
  }

  family = Family { glyphs: [last, :a], flags: [:a] }
  TaggedJob {
    language: Language { rules: [strip_a], full_strip: false, spelling: :letters },
    families: [(family, Tag.all.filter(tag => Int(tag) == at))],
    echoes: [],
    edits,
  }
}

// Drawn jobs seldom name one word twice, or strip a stem down to a backslash.
test "pack agrees with the model for every pair of options on a stem or its relative"
    with scenarios {
  set_time_limit(120s)
  edits: List<(u8, Action)> = [(0, each(Action.all)), (each(0, 1), each(Action.all))]
  expect_packed_as_modeled(small_job(each(:e, :backslash), each(0..=Tag.all.size), edits))
}

test "pack agrees with the model for every option beside a sync of a stem, a relative or others"
    with scenarios {
  set_time_limit(120s)
  (last, relative) = each((Glyph.e, "e"), (Glyph.backslash, "\\"))
  job = small_job(last, each(0..=Tag.all.size), [(each(0, 1), each(Action.all))])
  list = each("{relative}a", "{relative}", "{relative}a {relative}", "other")
  expect_packed_as_modeled(job, list.words().map(word => "{word}"))
}

pub const sync_command = "pack en.aff en.dic --sync words.txt"

test "explain exits with 1 if any word isn't accepted" with scenarios {
  with_tool(() => {
    stem = "API: the stem of API/S\n"
    expect run_command("explain en.aff en.dic API") == CommandResult { stdout: stem }
    expect run_command("explain en.aff en.dic key API")
      == CommandResult { exit_code: 1, stdout: "key: not in the dictionary\n" + stem }
    expect run_command("explain en.aff en.dic ''") == refused("a word can't be empty")
  })
}

test "a reader that goes away ends the tool with 141" with scenarios {
  with_tool(() => {
    process = start_command("expand en.aff en.dic")
    process.close_output()
    expect process.wait_for_exit(1m) == 141
  })
}

// Changes one byte of a valid input, or truncates the input there.
pub fn damaged(file: Str, position: u16, new_byte: u8?) -> List<u8> {
  var bytes = copy file.bytes
  index = Int(position) % bytes.size
  if new_byte is some(byte) { bytes[index] = byte } else { bytes.truncate(index) }
  bytes
}

test "a damaged file is read or refused, with no panic or hang" (position: u16, new_byte: u8?) {
  _ = tasks.isolated(limits: tasks.Limits { cpu: :total(1s), memory: 1 << 28 }, () => {
    _ = affixes.parse(damaged(english_file, position, new_byte)) catch _ {}
    _ = stem_file.parse(english(), damaged(old_dictionary, position, new_byte)) catch _ {}
  })
}

test "pack removes a list's words, even from a dictionary whose count is stale" with scenarios {
  with_tool(marked_english_file, "5\nAPI/S\nload/DRS\n", () => {
    write_file("gone.txt", "reloads\napi\n")
    expect run_command("pack en.aff en.dic --remove gone.txt") == CommandResult {
      stdout: "3\nAPI/S\nload/DS\nreload/D\n",
      stderr: "affixpack: warning: words may be missing from en.dic, "
        + "as its count is 5, but it has 2 stems\n"
        + "affixpack: warning: api wasn't in the dictionary, so it wasn't removed\n"
        + "7 words in 3 stems (0 added, 1 removed)\n",
    }
  })
}

test "explain shows both of a word's affixes, or offers the word in another case" with scenarios {
  with_tool(marked_english_file, "2\nAPI/S\nquery/RS\n", () => {
    expect run_command("explain en.aff en.dic requeries apis querys") == CommandResult {
      exit_code: 1,
      stdout: "requeries: formed from query/RS\n"
        + "  query -> queries: suffix S replaces \"y\" with \"ies\", "
        + "as the word ends with [^aeiou]y (rules line 9)\n"
        + "  queries -> requeries: prefix R adds \"re\" (rules line 5)\n"
        + "apis: not in the dictionary, which has APIs\n"
        + "querys: not in the dictionary\n",
    }
  })
}

test "pack writes long flags, and heeds a FULLSTRIP that comes after its rule" with scenarios {
  rules = "FLAG long\nPFX Nn N 1\nPFX Nn 0 non .\nSFX Pl Y 1\nSFX Pl 0 s .\n"
    + "SFX Pt Y 1\nSFX Pt go went go\nFULLSTRIP\n"
  with_tool(rules, () => {
    write_file("words.txt", "went\ngo\nnonblock\nblocks\nblock\n")
    expect run_command("pack en.aff --add words.txt") == CommandResult {
      stdout: "2\nblock/NnPl\ngo/Pt\n",
      stderr: "5 words in 2 stems (5 added, 0 removed)\n",
    }
  })
}

test "a SET line with a comment allows any letter, but doesn't stand in for a rule" with scenarios {
  with_tool("SET UTF-8 # note\n" + plural_rule, () => {
    expect run_command("pack en.aff --add-word café --add-word cafés")
      == CommandResult { stdout: "1\ncafé/S\n", stderr: "2 words in 1 stem (2 added, 0 removed)\n" }
    write_file("en.aff", "SET UTF-8 # note\nSFX S Y 0\n")
    expect run_command("pack en.aff --add-word cafe") == not_rules("en.aff")
  })
}
