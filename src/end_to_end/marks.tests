// How each command gives, keeps and shows marks.
import server/scenarios { CommandResult, run_command, write_file }
import ../main { old_dictionary, refused, tech_dictionary, with_tool }
import ../samples { marked_english_file }

test "pack keeps the marks that are there" with scenarios {
  with_tool(marked_english_file, tech_dictionary, () => {
    expect run_command("pack en.aff en.dic --add-word kubectls --add-word damn") == CommandResult {
      stdout: "8\n1/n1\n1th/tc\ndamn/DS!\ndeploy/DRS\nkubectl/K\nkubectls\nwhitelist/F\nwhitelists/F\n",
      stderr: "12 words in 8 stems (1 added, 0 removed)\n",
    }
  })
}

test "pack gives marks, from lists and single words" with scenarios {
  with_tool(marked_english_file, tech_dictionary, () => {
    write_file("names.txt", "pod\npods\ndamns\n")
    expect run_command(
      "pack en.aff en.dic --keepcase names.txt --nosuggest-word kubectl"
        + " --forbid-word deployed --forbid-word redeployed"
    )
      == CommandResult {
        stdout: "11\n1/n1\n1th/tc\ndamn/D!\ndamns/K!\ndeploy/RS\ndeployed/F\nkubectl/K!\npod/SK\n"
          + "redeployed/F\nwhitelist/F\nwhitelists/F\n",
        stderr: "11 words in 11 stems (2 added, 2 removed)\n",
      }
  })
}

test "a forbidden word is only added along with --unmark" with scenarios {
  with_tool(marked_english_file, tech_dictionary, () => {
    command = "pack en.aff en.dic --add-word whitelist"
    expect run_command(command)
      == refused("can't add whitelist, as it's forbidden. Use --unmark to allow it again")
    expect run_command(
      command
        + " --unmark-word whitelist --remove-word whitelists --unmark-word kubectl"
        + " --remove-word damn"
    )
      == CommandResult {
        stdout: "8\n1/n1\n1th/tc\ndamned/!\ndamns/!\ndeploy/DRS\nkubectl\nwhitelist\nwhitelists/F\n",
        stderr: "affixpack: warning: whitelists wasn't in the dictionary, so it wasn't removed\n"
          + "11 words in 8 stems (1 added, 1 removed)\n",
      }
  })
}

test "unmarking a word that has no marks is a warning" with scenarios {
  with_tool(() => {
    expect run_command("pack en.aff en.dic --unmark-word API") == CommandResult {
      stdout: old_dictionary,
      stderr: "affixpack: warning: API had no marks, so it wasn't unmarked\n"
        + "8 words in 2 stems (0 added, 0 removed)\n",
    }
  })
}

test "a mark that the rules don't declare is refused, with its setting" with scenarios {
  with_tool(() => {
    (option, setting) =
      each(("keepcase", "KEEPCASE"), ("nosuggest", "NOSUGGEST"), ("forbid", "FORBIDDENWORD"))
    expect run_command("pack en.aff --{option}-word kubectl")
      == refused("can't mark kubectl, as the rules have no {setting} line with a flag of its own")
  })
}

const mixed_dictionary = "8\n1/n1\n1th/tc\ncache/S\ncaches/F\nkubectl/!K\npod/SF\npods\nnode/S\n"

test "expand leaves out the words that are forbidden or only in compounds" with scenarios {
  with_tool(marked_english_file, mixed_dictionary, () => {
    expect run_command("expand en.aff en.dic")
      == CommandResult { stdout: "1\ncache\nkubectl\nnode\nnodes\npods\n" }
  })
}

test "expand --only lists the words that have a mark" with scenarios {
  (dictionary, mark, stdout) = each(
    (mixed_dictionary, "forbidden", "caches\npod\n"),
    (tech_dictionary, "keepcase", "kubectl\n"),
    (tech_dictionary, "nosuggest", "damn\ndamned\ndamns\n"),
  )
  with_tool(marked_english_file, dictionary, () => {
    expect run_command("expand en.aff en.dic --only {mark}") == CommandResult { stdout }
  })
}

test "expand --only refuses an unknown mark, but not one that the rules lack" with scenarios {
  with_tool(() => {
    outcome = run_command("expand en.aff en.dic --only {each("forbid", "KEEPCASE", "''")}")
    expect outcome is CommandResult { exit_code: 2, stdout: "", .. }
    expect run_command("expand en.aff en.dic --only keepcase") == CommandResult {}
  })
}

test "explain shows a word's marks, and exits with 1 if it isn't accepted" with scenarios {
  with_tool(marked_english_file, mixed_dictionary, () => {
    kubectl = "kubectl: the stem of kubectl/!K\nkubectl: keepcase, nosuggest\n"
    expect run_command("explain en.aff en.dic kubectl") == CommandResult { stdout: kubectl }
    expect run_command("explain en.aff en.dic 1").exit_code == 0
    for word in ["caches", "1th", "11th"] {
      expect run_command("explain en.aff en.dic {word}").exit_code == 1
    }

    expect run_command("explain en.aff en.dic kubectl caches 1th node") == CommandResult {
      exit_code: 1,
      stdout: kubectl
        + "caches: formed from cache/S\n"
        + "  cache -> caches: suffix S adds \"s\", as the word ends with [^y] (rules line 11)\n"
        + "caches: the stem of caches/F\ncaches: forbidden\n"
        + "1th: the stem of 1th/tc\n1th: only in compounds\n"
        + "node: the stem of node/S\n",
    }
  })
}
