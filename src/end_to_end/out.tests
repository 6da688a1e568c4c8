// Which files `pack --out` may replace, and what it leaves there when runs overlap or fail.
import file_details
import server/scenarios {
  CommandResult, check_all_or_nothing, check_concurrent, main_host, read_file, run_command,
  write_file,
}
import ../main {
  mark_options, not_the_dictionary, old_dictionary, refused, sync_command, tech_dictionary,
  with_tool,
}
import ../samples { marked_english_file }

test "--out writes a new file, or updates the dictionary in place" with scenarios {
  with_tool(() => {
    summary = CommandResult { stderr: "7 words in 2 stems (0 added, 1 removed)\n" }
    expect run_command("pack en.aff en.dic --remove-word APIs -o new.dic") == summary
    expect read_file("new.dic") == "2\nAPI\nlock/DSU\n" and read_file("en.dic") == old_dictionary
    expect run_command("pack en.aff en.dic --remove-word APIs -o en.dic") == summary
    expect read_file("en.dic") == "2\nAPI\nlock/DSU\n"
  })
}

test "a refused run leaves the output as it was" with scenarios {
  with_tool(() => {
    write_file("empty.dic", "")
    (arguments, message) = each(
      ("en.dic --add-word a --remove-word a", "can't both add and remove a"),
      ("en.dic -a none", "none: no such file or folder"),
      ("empty.dic", "empty.dic:1: a dictionary has to begin with its number of stems"),
      ("none.dic", "none.dic: no such file or folder"),
    )
    expect run_command("pack en.aff {arguments} -o en.dic") == refused(message)
    expect read_file("en.dic") == old_dictionary
  })
}

test "forgetting DICTIONARY doesn't wipe it" with scenarios {
  with_tool(() => {
    write_file("tech.dic", "2\nAPI/S\ncache/S\n")
    expect run_command("pack en.aff --remove-word APIs --out tech.dic")
      == not_the_dictionary("tech.dic")
    expect run_command("expand en.aff tech.dic")
      == CommandResult { stdout: "API\nAPIs\ncache\ncaches\n" }
  })
}

test "a file at --out that isn't DICTIONARY is only overwritten if it's empty" with scenarios {
  with_tool(() => {
    held = each("", "\n", "0\n", "1\nquery/S\n", "Some notes", old_dictionary)
    write_file("other.dic", held)
    command = "pack en.aff {each("", "en.dic")} --add-word key"
    outcome = run_command(command + " -o other.dic")
    if held.is_empty() {
      expect outcome.exit_code == 0 and read_file("other.dic") == run_command(command).stdout
    } else {
      expect outcome == not_the_dictionary("other.dic") and read_file("other.dic") == held
    }
  })
}

fn link_to_dictionary() {
  main_host().edit_disk(disk => {
    with Fs, Disk, FileInfo, FileControl = edit disk {
      file_details.make_symlink("en.dic", "soft.dic")
      file_details.make_hard_link("en.dic", "hard.dic")
    }
  })
}

test "another path or a link to the dictionary counts as DICTIONARY" with scenarios {
  with_tool(() => {
    link_to_dictionary()
    alias = each("./en.dic", "soft.dic", "hard.dic")
    (dictionary_file, out) = each((alias, "en.dic"), ("en.dic", alias))
    expect run_command("pack en.aff {dictionary_file} --remove-word APIs -o {out}").exit_code == 0
    expect run_command("pack en.aff {out}").stdout == "2\nAPI\nlock/DSU\n"
  })
}

test "--replace discards the words at --out, unless that's the dictionary" with scenarios {
  with_tool(() => {
    expect run_command("pack en.aff en.dic --add-word key -o en.dic --replace").exit_code == 0
    expect read_file("en.dic") == "3\nAPI/S\nkey\nlock/DSU\n"
    out = each("en.dic", "new.dic")
    expect run_command("pack en.aff --add-word query --add-word queries -o {out} --replace")
      == CommandResult { stderr: "2 words in 1 stem (2 added, 0 removed)\n" }
    expect read_file(out) == "1\nquery/S\n"
  })
}

test "--replace needs --out" with scenarios {
  with_tool(() => {
    outcome = run_command("pack en.aff en.dic --replace")
    expect outcome is CommandResult { exit_code: 2, stdout: "", .. }
    expect outcome.stderr.contains("--replace needs --out")
  })
}

test "--out never overwrites the rules or a list" with scenarios {
  with_tool(() => {
    write_file("new", "key\n")
    write_file("gone", "API\n")
    input = each("en.aff", "new", "gone")
    before = read_file(input)
    expect run_command("pack en.aff -a new -r gone -o ./{input}" + each("", " --replace"))
      == refused("the output would overwrite {input}")
    expect read_file(input) == before
  })
}

test "--out never overwrites the only list, even with --replace" with scenarios {
  with_tool(marked_english_file, () => {
    write_file("words.txt", "cache\ncaches\n")
    expect run_command("pack en.aff --add words.txt --out ./words.txt --replace")
      == refused("the output would overwrite words.txt")
    expect read_file("words.txt") == "cache\ncaches\n"
  })
}

test "--out never overwrites a list of marks" with scenarios {
  with_tool(marked_english_file, () => {
    write_file("list", "key\n")
    expect run_command("pack en.aff --{each(mark_options)} list -o list --replace")
      == refused("the output would overwrite list")
  })
}

test "--out never overwrites a list to sync" with scenarios {
  with_tool(marked_english_file, "0\n", () => {
    write_file("words.txt", "API\n")
    expect run_command("{sync_command} -o ./words.txt --replace")
      == refused("the output would overwrite words.txt")
    expect read_file("words.txt") == "API\n"
  })
}

table Concurrent | arguments: Str {
  add            | "pack en.aff en.dic --add-word locking -o en.dic"
  remove         | "pack en.aff en.dic --remove-word locks -o en.dic"
  expand         | "expand en.aff en.dic"
}

test "two commands at once act as if one ran after the other" with scenarios {
  (first, second) = (each(Concurrent.all), each(Concurrent.all))
  with_tool(() => check_concurrent(first.arguments, second.arguments))
}

test "a run that forbids a word doesn't race with one that adds or marks it" with scenarios {
  start = "pack en.aff en.dic -o en.dic"
  other = each("--add-word pod", "--keepcase-word deploy", "--unmark-word pod")
  with_tool(
    marked_english_file,
    tech_dictionary,
    () => check_concurrent("{start} --forbid-word pod", "{start} {other}"),
  )
}

test "a sync doesn't race with a run that adds, marks or syncs" with scenarios {
  other = each("--add-word pod", "--keepcase-word cache", "--sync other.txt")
  with_tool(marked_english_file, "1\ncache/DS\n", () => {
    write_file("words.txt", "cache\nquery\n")
    write_file("other.txt", "cached\n")
    check_concurrent("{sync_command} -o en.dic", "pack en.aff en.dic {other} -o en.dic")
  })
}

// Saving parts a hard link from its twin, and the two names don't share a lock.
test "a link doesn't lose a word to a run that removes it under another name" with scenarios {
  with_tool(() => {
    link_to_dictionary()
    check_concurrent(
      "pack en.aff en.dic --add-word key -o {each("soft.dic", "hard.dic")}",
      "pack en.aff en.dic --remove-word locks -o en.dic",
    )
  })
}

test "of two runs that create the same file at once, the later is refused" with scenarios {
  with_tool(
    () => check_concurrent(
      "pack en.aff --add-word key -o new.dic",
      "pack en.aff {each("", "en.dic")} --add-word query -o new.dic",
    )
  )
}

test "whatever fails, the dictionary is the old one or the new one" with scenarios {
  with_tool(() => check_all_or_nothing(Concurrent.remove.arguments, reads: [
    Concurrent.expand.arguments,
  ]))
}
