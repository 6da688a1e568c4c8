// `pack --sync`, which brings the dictionary into line with a list.
import server/scenarios { CommandResult, read_file, run_command, write_file }
import ../main { damaged, not_the_dictionary, refused, sync_command, with_tool }
import ../model { Scraps, pasted }
import ../samples { marked_english_file }

test "--sync adds the words on the list, and removes the others" with scenarios {
  list = "query\ncache\ncaches\ndeploy\ndeployed\ndeploys\nredeploy\nredeployed\nqueries\n"
  with_tool(marked_english_file, "2\ncache/DS\ndeploy/DRS\n", () => {
    write_file("words.txt", list)
    expect run_command(sync_command) == CommandResult {
      stdout: "4\ncache/S\ndeploy/DS\nquery/S\nredeploy/D\n",
      stderr: "removed cached\nremoved redeploys\n9 words in 4 stems (2 added, 2 removed)\n",
    }
  })
}

test "--sync keeps the marks of the words that stay" with scenarios {
  with_tool(marked_english_file, "4\nApi\ncrap/S!\nkubectl/SK\nnginx/K\n", () => {
    write_file("words.txt", "API\nAPIs\ncraps\nkubectl\nkubectls\n")
    expect run_command(sync_command) == CommandResult {
      stdout: "3\nAPI/S\ncraps/!\nkubectl/SK\n",
      stderr: "removed Api\nremoved crap\nremoved nginx\n5 words in 3 stems (2 added, 3 removed)\n",
    }
  })
}

test "--sync keeps forbidden and compound lines, and needs a compound's accepted stem"
    with scenarios {
  with_tool(marked_english_file, "5\n1/n1\n1th/tc\ncache/DS\nkubectl/K\nwhitelist/F\n", () => {
    write_file("words.txt", "1\ncache\ncaches\nkubectl\n")
    expect run_command(sync_command) == CommandResult {
      stdout: "5\n1/n1\n1th/tc\ncache/S\nkubectl/K\nwhitelist/F\n",
      stderr: "removed cached\n4 words in 5 stems (0 added, 1 removed)\n",
    }

    write_file("words.txt", "cache\ncaches\nkubectl\n")
    expect run_command(sync_command)
      == refused("can't remove 1, as it has compound flags. Put it on a list for --sync")
  })
}

test "the lists to sync count as one, along with what the other options add" with scenarios {
  with_tool(marked_english_file, "3\nAPI/K\ncache/DS\nquery/S\n", () => {
    write_file("words.txt", "cache\nAPI\n")
    write_file("empty.txt", "")
    write_file("b.txt", "APIs\ncache\nqueries\n")
    expect run_command(
      sync_command
        + " --keepcase-word npm --sync empty.txt --add-word cached --sync b.txt --unmark-word API"
    )
      == CommandResult {
        stdout: "4\nAPI/S\ncache/D\nnpm/K\nqueries\n",
        stderr: "removed caches\nremoved query\n6 words in 4 stems (2 added, 2 removed)\n",
      }
  })
}

test "--sync updates the dictionary in place, and a refused one leaves it" with scenarios {
  with_tool(marked_english_file, "3\ncache/DS\nkubectl/K\nquery/S\n", () => {
    write_file("words.txt", "kubectl\ncached\ncaches\nTCP/IP\n")
    expect run_command("{sync_command} --out en.dic") == CommandResult {
      stderr: "removed cache\nremoved queries\nremoved query\n4 words in 4 stems (1 added, 3 removed)\n",
    }

    write_file("blank.txt", "\n  \n")
    expect run_command("pack en.aff en.dic --sync blank.txt --add-word npm --out en.dic")
      == refused("the lists for --sync have no words, so nothing was changed")
    expect run_command("{sync_command} --remove-word caches --out en.dic")
      == refused("can't both add and remove caches")

    synced = "4\nTCP\\/IP\ncached\ncaches\nkubectl/K\n"
    expect read_file("en.dic") == synced and run_command("pack en.aff en.dic").stdout == synced
  })
}

test "with no DICTIONARY, --sync starts from nothing, and needs --replace to overwrite one"
    with scenarios {
  with_tool(marked_english_file, "1\nAPI/K\n", () => {
    write_file("words.txt", "queries\nquery\nAPI\n")
    (stdout, stderr) = ("2\nAPI\nquery/S\n", "3 words in 2 stems (3 added, 0 removed)\n")
    command = "pack en.aff --sync words.txt"
    expect run_command(command) == CommandResult { stdout, stderr }
    expect run_command("{command} -o en.dic") == not_the_dictionary("en.dic")
    expect run_command("{command} -o en.dic --replace") == CommandResult { stderr }
    expect read_file("en.dic") == stdout
  })
}

test "--sync lists each word that went, in order, between the warnings and the summary"
    with scenarios {
  with_tool(marked_english_file, "6\nzip/S\n1th/tc\népée\nkey/F\nZip\npod/S", () => {
    write_file("list", "pod\n")
    expect run_command(
      "pack en.aff en.dic --sync list --remove-word zips --remove-word gone --forbid-word pods"
        + " --forbid-word new --unmark-word pod"
    )
      == CommandResult {
        stdout: "5\n1th/tc\nkey/F\nnew/F\npod\npods/F\n",
        stderr: "affixpack: warning: words may be missing from en.dic, as its last line isn't ended\n"
          + "affixpack: warning: gone wasn't in the dictionary, so it wasn't removed\n"
          + "affixpack: warning: pod had no marks, so it wasn't unmarked\n"
          + "removed Zip\nremoved pods\nremoved zip\nremoved zips\nremoved épée\n"
          + "1 word in 5 stems (0 added, 5 removed)\n",
      }
  })
}

test "a list to sync is refused if it's blank, a dictionary or has a bad word" with scenarios {
  (list, reason) = each(
    ("", "--sync"),
    ("\u{feff}\r\n\u{200b}\n\u{200c}\n", "--sync"),
    ("1\nAPI/K\n", "words.txt:1: this looks like a dictionary"),
    ("API\npull request\n", "words.txt:2: a word can't contain a space"),
    ("API\na\u{ad}b\n", "words.txt:2: the checker won't match"),
  )
  old_words = "2\nAPI/K\na\u{ad}b\n"
  with_tool(marked_english_file, old_words, () => {
    write_file("words.txt", list)
    outcome = run_command("{sync_command} --sync words.txt" + each("", " -o en.dic"))
    expect outcome is CommandResult { exit_code: 2, stdout: "", .. }
    expect outcome.stderr.contains(reason) and read_file("en.dic") == old_words
  })
}

const marked_dictionary = "3\ncache/S\ndeploy/DRS\nkubectl/K\n"

test "a list to sync is refused if its last word has no newline after it" with scenarios {
  with_tool(marked_english_file, marked_dictionary, () => {
    write_file("words.txt", "deploy\n")
    write_file("cut.txt", "cache\nkube")
    expect run_command("{sync_command} --sync cut.txt" + each("", " --out en.dic")) == refused(
      "cut.txt:2: the last word has no newline after it. "
        + "Check that the list is whole, and add a newline"
    )
    expect read_file("en.dic") == marked_dictionary
    expect run_command("pack en.aff en.dic").stdout == marked_dictionary
  })
}

test "blanks may follow a synced list's last newline, and a list to add needs none" with scenarios {
  with_tool(marked_english_file, marked_dictionary, () => {
    write_file("words.txt", "cache\r\nkubectl\r\n" + each("", "  ", "\r", "\u{200b}"))
    write_file("unended.txt", "API\nAPIs")
    outcome = run_command("{sync_command} --add unended.txt")
    expect outcome is CommandResult { exit_code: 0, stdout: "3\nAPI/S\ncache\nkubectl/K\n", .. }
    expect outcome.stderr.contains("removed caches")
  })
}

test "wherever a list is cut, it's synced only if its words are whole lines" (
  listed: List<Scraps>,
  position: u16,
) with scenarios {
  (padding, ending) = each(("", "\n"), (" \t", " \r\n"))
  whole = "{padding}first{ending}" + listed.map(word => padding + pasted(word) + ending).join("")
  cut = damaged(whole, position, none)
  ended = cut[..(cut.find_last('\n') else -1) + 1]
  with_tool(marked_english_file, marked_dictionary, () => {
    write_file("words.txt", cut)
    outcome = run_command("{sync_command} -o en.dic")
    if cut[ended.size..].utf8_lossy().is_blank() {
      write_file("en.dic", marked_dictionary)
      write_file("words.txt", ended)
      expect outcome == run_command("{sync_command} -o en.dic")
    } else {
      expect outcome.exit_code == 2 and outcome.stderr.contains("add a newline")
      expect read_file("en.dic") == marked_dictionary
    }
  })
}
