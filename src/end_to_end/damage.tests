// Files that are wrong, damaged or cut short. A list to sync has its own tests in sync.tests.
import tasks
import server/scenarios { CommandResult, run_command, write_file }
import ../affixes
import ../main { damaged, old_dictionary, refused, with_tool }
import ../model { Job }
import ../samples { english, english_file, marked_english_file }
import ../stem_file

test "a bad file is named, with the line" with scenarios {
  with_tool(() => {
    write_file("bad.aff", "\nSFX S Y 1\n")
    expect run_command("expand bad.aff en.dic")
      == refused("bad.aff:2: this header counts 1, but the group has 0")
    expect run_command("expand en.aff en.aff")
      == refused("en.aff:1: a dictionary has to begin with its number of stems")
    expect run_command("pack en.dic --add-word key")
      == refused("en.dic:1: this looks like a dictionary, but the rules have to come first")
    expect run_command("expand en.aff none.dic") == refused("none.dic: no such file or folder")
  })
}

test "pack warns if the dictionary seems to have lost some of its text" with scenarios {
  with_tool(() => {
    (file, sign) = each(
      ("3\nAPI/S\n", "its count is 3, but it has 1 stem"),
      ("1\nAPI/S", "its last line isn't ended"),
      ("404\nAPI\nAPIs\n", "its count is 404, but it has 2 stems"),  // This is a plain list.
    )
    write_file("old.dic", file)
    stderr = "affixpack: warning: words may be missing from old.dic, as {sign}\n"
      + "2 words in 1 stem (0 added, 0 removed)\n"
    expect run_command("pack en.aff old.dic") == CommandResult { stdout: "1\nAPI/S\n", stderr }
    expect run_command("pack en.aff old.dic -o old.dic") == CommandResult { stderr }
  })
}

test "pack removes a list's words, even from a dictionary whose count is stale" with scenarios {
  with_tool(marked_english_file, "5\nAPI/S\nload/DRS\n", () => {
    write_file("gone.txt", "reloads\napi\n")
    expect run_command("pack en.aff en.dic --remove gone.txt") == CommandResult {
      stdout: "3\nAPI/S\nload/DS\nreload/D\n",
      stderr: "affixpack: warning: words may be missing from en.dic, "
        + "as its count is 5, but it has 2 stems\n"
        + "affixpack: warning: api wasn't in the dictionary, so it wasn't removed\n"
        + "7 words in 3 stems (0 added, 1 removed)\n",
    }
  })
}

test "wherever a dictionary is cut, pack doesn't lose words in silence" (job: Job, position: u16)
    with scenarios {
  whole = job.plan().dictionary
  with_tool(() => {
    write_file("job.aff", job.language.file())
    write_file("job.dic", whole)
    intact = run_command("pack job.aff job.dic")
    expect intact.exit_code == 0 and not intact.stderr.contains("warning")

    write_file("job.dic", damaged(whole, position, none))
    cut = run_command("pack job.aff job.dic")
    expect cut.exit_code == 2 or cut.stderr.contains("words may be missing from job.dic")
  })
}

test "a damaged file is read or refused, with no panic or hang" (position: u16, new_byte: u8?) {
  _ = tasks.isolated(limits: tasks.Limits { cpu: :total(1s), memory: 1 << 28 }, () => {
    _ = affixes.parse(damaged(english_file, position, new_byte)) catch _ {}
    _ = stem_file.parse(english(), damaged(old_dictionary, position, new_byte)) catch _ {}
  })
}
