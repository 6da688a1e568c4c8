// These tests run the real main on a simulated machine.
import tasks
import server/scenarios {
  CommandResult, check_all_or_nothing, check_concurrent, main_host, read_file, run_command,
  start_command, write_file,
}
import ./model { Family, Glyph, Job, Language, ModelLine, ModelRule, Reading, Scraps, pasted }
import ./samples { english, english_file, marked_english_file }

pub const old_dictionary = "2\nAPI/S\nlock/DSU\n"

// Runs the scene on a machine that has the tool, these rules in en.aff and this dictionary in
// en.dic.
pub fn with_tool(rules: Str = english_file, dictionary: Str = old_dictionary, scene: fn()) {
  files: List<(Str, [u8])> = [("en.aff", rules), ("en.dic", dictionary)]
  scenarios.run(main, autostart: false, files: files, scene)
}

pub fn refused(message: Str) -> CommandResult {
  CommandResult { exit_code: 2, stderr: "affixpack: {message}\n" }
}

test "expand prints the words in order" with scenarios {
  with_tool(() => {
    expect run_command("expand en.aff en.dic")
      == CommandResult { stdout: "API\nAPIs\nlock\nlocked\nlocks\nunlock\nunlocked\nunlocks\n" }
  })
}

test "a bad file is named, with the line" with scenarios {
  with_tool(() => {
    write_file("bad.aff", "\nSFX S Y 1\n")
    expect run_command("expand bad.aff en.dic")
      == refused("bad.aff:2: this header counts 1, but the group has 0")
    expect run_command("expand en.aff en.aff")
      == refused("en.aff:1: a dictionary has to begin with its number of stems")
    expect run_command("pack en.dic --add-word key")
      == refused("en.dic:1: this looks like a dictionary, but the rules have to come first")
    expect run_command("expand en.aff none.dic") == refused("none.dic: no such file or folder")
  })
}

test "pack turns a plain list into stems" with scenarios {
  with_tool(() => {
    write_file("list", "queries\nTCP/IP\nquery\n")
    expect run_command("pack en.aff --add list") == CommandResult {
      stdout: "2\nTCP\\/IP\nquery/S\n",
      stderr: "3 words in 2 stems (3 added, 0 removed)\n",
    }
  })
}

test "pack takes any number of lists and single words" with scenarios {
  with_tool(() => {
    write_file("one", "key\n")
    write_file("two", "keys\n")
    write_file("gone", "APIs\napi\n")
    expect run_command(
      "pack en.aff en.dic -a one -a two -r gone --add-word keyed --remove-word unlocks"
    )
      == CommandResult {
        stdout: "4\nAPI\nkey/DS\nlock/DS\nunlock/D\n",
        stderr: "affixpack: warning: api wasn't in the dictionary, so it wasn't removed\n"
          + "9 words in 4 stems (3 added, 2 removed)\n",
      }
  })
}

pub const plural_rule = "SFX S Y 1\nSFX S 0 s .\n"

pub fn not_the_dictionary(out: Str) -> CommandResult {
  refused(
    "{out} isn't empty. Name it as DICTIONARY to update it, or give --replace to discard its words"
  )
}

test "pack warns if the dictionary seems to have lost some of its text" with scenarios {
  with_tool(() => {
    (file, sign) = each(
      ("3\nAPI/S\n", "its count is 3, but it has 1 stem"),
      ("1\nAPI/S", "its last line isn't ended"),
      ("404\nAPI\nAPIs\n", "its count is 404, but it has 2 stems"),  // This is a plain list.
    )
    write_file("old.dic", file)
    stderr = "affixpack: warning: words may be missing from old.dic, as {sign}\n"
      + "2 words in 1 stem (0 added, 0 removed)\n"
    expect run_command("pack en.aff old.dic") == CommandResult { stdout: "1\nAPI/S\n", stderr }
    expect run_command("pack en.aff old.dic -o old.dic") == CommandResult { stderr }
  })
}

test "wherever a dictionary is cut, pack doesn't lose words in silence" (job: Job, position: u16)
    with scenarios {
  whole = job.plan().dictionary
  with_tool(() => {
    write_file("job.aff", job.language.file())
    write_file("job.dic", whole)
    intact = run_command("pack job.aff job.dic")
    expect intact.exit_code == 0 and not intact.stderr.contains("warning")

    write_file("job.dic", damaged(whole, position, none))
    cut = run_command("pack job.aff job.dic")
    expect cut.exit_code == 2 or cut.stderr.contains("words may be missing from job.dic")
  })
}

pub const tech_dictionary = "6\n1/n1\n1th/tc\ndamn/!DS\ndeploy/DRS\nkubectl/K\nwhitelist/SF\n"

pub const mark_options: List<Text> = ["keepcase", "nosuggest", "forbid", "unmark"]

pub const sync_command = "pack en.aff en.dic --sync words.txt"

test "explain exits with 1 if any word isn't accepted" with scenarios {
  with_tool(() => {
    stem = "API: the stem of API/S\n"
    expect run_command("explain en.aff en.dic API") == CommandResult { stdout: stem }
    expect run_command("explain en.aff en.dic key API")
      == CommandResult { exit_code: 1, stdout: "key: not in the dictionary\n" + stem }
    expect run_command("explain en.aff en.dic ''") == refused("a word can't be empty")
  })
}

test "a reader that goes away ends the tool with 141" with scenarios {
  with_tool(() => {
    process = start_command("expand en.aff en.dic")
    process.close_output()
    expect process.wait_for_exit(1m) == 141
  })
}

// Changes one byte of a valid input, or truncates the input there.
pub fn damaged(file: Str, position: u16, new_byte: u8?) -> List<u8> {
  var bytes = copy file.bytes
  index = Int(position) % bytes.size
  if new_byte is some(byte) { bytes[index] = byte } else { bytes.truncate(index) }
  bytes
}

test "a damaged file is read or refused, with no panic or hang" (position: u16, new_byte: u8?) {
  _ = tasks.isolated(limits: tasks.Limits { cpu: :total(1s), memory: 1 << 28 }, () => {
    _ = affixes.parse(damaged(english_file, position, new_byte)) catch _ {}
    _ = stem_file.parse(english(), damaged(old_dictionary, position, new_byte)) catch _ {}
  })
}

test "pack removes a list's words, even from a dictionary whose count is stale" with scenarios {
  with_tool(marked_english_file, "5\nAPI/S\nload/DRS\n", () => {
    write_file("gone.txt", "reloads\napi\n")
    expect run_command("pack en.aff en.dic --remove gone.txt") == CommandResult {
      stdout: "3\nAPI/S\nload/DS\nreload/D\n",
      stderr: "affixpack: warning: words may be missing from en.dic, "
        + "as its count is 5, but it has 2 stems\n"
        + "affixpack: warning: api wasn't in the dictionary, so it wasn't removed\n"
        + "7 words in 3 stems (0 added, 1 removed)\n",
    }
  })
}

test "explain shows both of a word's affixes, or offers the word in another case" with scenarios {
  with_tool(marked_english_file, "2\nAPI/S\nquery/RS\n", () => {
    expect run_command("explain en.aff en.dic requeries apis querys") == CommandResult {
      exit_code: 1,
      stdout: "requeries: formed from query/RS\n"
        + "  query -> queries: suffix S replaces \"y\" with \"ies\", "
        + "as the word ends with [^aeiou]y (rules line 9)\n"
        + "  queries -> requeries: prefix R adds \"re\" (rules line 5)\n"
        + "apis: not in the dictionary, which has APIs\n"
        + "querys: not in the dictionary\n",
    }
  })
}
