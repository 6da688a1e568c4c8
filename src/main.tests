// These tests run the real main on a simulated machine. This file has each command's everyday use,
// and the helpers for src/end_to_end/, which has a file for each other subject.
import server/scenarios { CommandResult, run_command, start_command, write_file }
import ./samples { english_file, marked_english_file }

pub const old_dictionary = "2\nAPI/S\nlock/DSU\n"
pub const tech_dictionary = "6\n1/n1\n1th/tc\ndamn/!DS\ndeploy/DRS\nkubectl/K\nwhitelist/SF\n"
pub const plural_rule = "SFX S Y 1\nSFX S 0 s .\n"
pub const mark_options: List<Text> = ["keepcase", "nosuggest", "forbid", "unmark"]
pub const sync_command = "pack en.aff en.dic --sync words.txt"

// Runs the scene on a machine that has the tool, these rules in en.aff and this dictionary in
// en.dic.
pub fn with_tool(rules: Str = english_file, dictionary: Str = old_dictionary, scene: fn()) {
  files: List<(Str, [u8])> = [("en.aff", rules), ("en.dic", dictionary)]
  scenarios.run(main, autostart: false, files: files, scene)
}

pub fn refused(message: Str) -> CommandResult {
  CommandResult { exit_code: 2, stderr: "affixpack: {message}\n" }
}

pub fn not_the_dictionary(out: Str) -> CommandResult {
  refused(
    "{out} isn't empty. Name it as DICTIONARY to update it, or give --replace to discard its words"
  )
}

// Changes one byte of a valid input, or truncates the input there.
pub fn damaged(file: Str, position: u16, new_byte: u8?) -> List<u8> {
  var bytes = copy file.bytes
  index = Int(position) % bytes.size
  if new_byte is some(byte) { bytes[index] = byte } else { bytes.truncate(index) }
  bytes
}

test "pack turns a plain list into stems" with scenarios {
  with_tool(() => {
    write_file("list", "queries\nTCP/IP\nquery\n")
    expect run_command("pack en.aff --add list") == CommandResult {
      stdout: "2\nTCP\\/IP\nquery/S\n",
      stderr: "3 words in 2 stems (3 added, 0 removed)\n",
    }
  })
}

test "pack takes any number of lists and single words" with scenarios {
  with_tool(() => {
    write_file("one", "key\n")
    write_file("two", "keys\n")
    write_file("gone", "APIs\napi\n")
    expect run_command(
      "pack en.aff en.dic -a one -a two -r gone --add-word keyed --remove-word unlocks"
    )
      == CommandResult {
        stdout: "4\nAPI\nkey/DS\nlock/DS\nunlock/D\n",
        stderr: "affixpack: warning: api wasn't in the dictionary, so it wasn't removed\n"
          + "9 words in 4 stems (3 added, 2 removed)\n",
      }
  })
}

test "expand prints the words in order" with scenarios {
  with_tool(() => {
    expect run_command("expand en.aff en.dic")
      == CommandResult { stdout: "API\nAPIs\nlock\nlocked\nlocks\nunlock\nunlocked\nunlocks\n" }
  })
}

test "explain shows both of a word's affixes, or offers the word in another case" with scenarios {
  with_tool(marked_english_file, "2\nAPI/S\nquery/RS\n", () => {
    expect run_command("explain en.aff en.dic requeries apis querys") == CommandResult {
      exit_code: 1,
      stdout: "requeries: formed from query/RS\n"
        + "  query -> queries: suffix S replaces \"y\" with \"ies\", "
        + "as the word ends with [^aeiou]y (rules line 9)\n"
        + "  queries -> requeries: prefix R adds \"re\" (rules line 5)\n"
        + "apis: not in the dictionary, which has APIs\n"
        + "querys: not in the dictionary\n",
    }
  })
}

test "explain exits with 1 if any word isn't accepted" with scenarios {
  with_tool(() => {
    stem = "API: the stem of API/S\n"
    expect run_command("explain en.aff en.dic API") == CommandResult { stdout: stem }
    expect run_command("explain en.aff en.dic key API")
      == CommandResult { exit_code: 1, stdout: "key: not in the dictionary\n" + stem }
    expect run_command("explain en.aff en.dic ''") == refused("a word can't be empty")
  })
}

test "a reader that goes away ends the tool with 141" with scenarios {
  with_tool(() => {
    process = start_command("expand en.aff en.dic")
    process.close_output()
    expect process.wait_for_exit(1m) == 141
  })
}
