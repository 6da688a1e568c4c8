// Which files `pack` takes as RULES, and how it heeds their settings.
import server/scenarios { CommandResult, read_file, run_command, write_file }
import ../main { old_dictionary, plural_rule, refused, with_tool }
import ../model { Language, Scraps, pasted }

fn not_rules(file: Str) -> CommandResult {
  refused(
    "{file} has neither a PFX or SFX rule nor a line that says just SET UTF-8. "
      + "Name the rules first"
  )
}

test "leaving out the rules doesn't empty the dictionary" with scenarios {
  with_tool(() => {
    write_file("words.txt", "API\nAPIs\n")
    expect run_command("pack words.txt --out en.dic --replace") == not_rules("words.txt")
    expect read_file("en.dic") == old_dictionary
  })
}

test "no list of words passes as the rules, even if its words are theirs" (
  language: Language,
  listed: List<Scraps>,
) with scenarios {
  keywords = each("", "UTF-8 FULLSTRIP KEEPCASE K", language.file())
  list = listed.map(word => pasted(word)) + keywords.words().map(word => "{word}")
  with_tool(() => {
    write_file("list", list.join(each("\n", "\r\n")))
    outcome = run_command("pack list --out en.dic --replace")
    expect outcome.exit_code == 2 and outcome.stderr.starts_with("affixpack: list")
    expect read_file("en.dic") == old_dictionary
  })
}

test "only pack needs a rule or a line that says just SET UTF-8" with scenarios {
  with_tool(() => {
    write_file(
      "my.aff",
      each(
        "",
        "KEEPCASE K\n",
        "SFX S Y 0\n",
        "# SET UTF-8\n",
        "SET UTF-8 # a note\n",
        "SET UTF-8\rSFX S Y 1\rSFX S 0 s .\r",
      ),
    )
    write_file("plain.dic", "2\nnpm\nAPI\n")
    expect run_command("pack my.aff plain.dic") == not_rules("my.aff")
    expect run_command("expand my.aff plain.dic") == CommandResult { stdout: "API\nnpm\n" }
    expect run_command("explain my.aff plain.dic npm").exit_code == 0
  })
}

test "pack takes rules that have either a rule or a line that says just SET UTF-8" with scenarios {
  with_tool(() => {
    write_file(
      "my.aff",
      each(
        "SET UTF-8",
        "SET  UTF-8 \r\nKEEPCASE K\r\n",
        "\u{feff} SET\tUTF-8\n",
        "SET UTF-8 # a note\nSET UTF-8\n",
        "PFX U Y 1\nPFX U 0 un\n",
        "SFX S N 1\nSFX S 0 s .\n",
      ),
    )
    expect run_command("pack my.aff --add-word npm").stdout == "1\nnpm\n"
  })
}

test "a SET line with a comment allows any letter, but doesn't stand in for a rule" with scenarios {
  with_tool("SET UTF-8 # note\n" + plural_rule, () => {
    expect run_command("pack en.aff --add-word café --add-word cafés")
      == CommandResult { stdout: "1\ncafé/S\n", stderr: "2 words in 1 stem (2 added, 0 removed)\n" }
    write_file("en.aff", "SET UTF-8 # note\nSFX S Y 0\n")
    expect run_command("pack en.aff --add-word cafe") == not_rules("en.aff")
  })
}

test "pack writes long flags, and heeds a FULLSTRIP that comes after its rule" with scenarios {
  rules = "FLAG long\nPFX Nn N 1\nPFX Nn 0 non .\nSFX Pl Y 1\nSFX Pl 0 s .\n"
    + "SFX Pt Y 1\nSFX Pt go went go\nFULLSTRIP\n"
  with_tool(rules, () => {
    write_file("words.txt", "went\ngo\nnonblock\nblocks\nblock\n")
    expect run_command("pack en.aff --add words.txt") == CommandResult {
      stdout: "2\nblock/NnPl\ngo/Pt\n",
      stderr: "5 words in 2 stems (5 added, 0 removed)\n",
    }
  })
}
