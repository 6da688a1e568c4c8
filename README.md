# affixpack

Packs a plain word list into a Hunspell dictionary: stems with flags that accept exactly the same
words. It reads the prefix and suffix rules (.aff), and never changes them.

    affixpack pack RULES [DICTIONARY] [--add LIST] [--remove LIST]
                   [--add-word WORD] [--remove-word WORD] [--out FILE [--replace]]
    affixpack expand RULES DICTIONARY
    affixpack explain RULES DICTIONARY WORD...

To build it, run `stet build`, and put tmp/main on your PATH as `affixpack`.

## An example

    $ affixpack pack example/en.aff --add example/words.txt --out tech.dic
    15 words in 5 stems (15 added, 0 removed)
    $ cat tech.dic
    5
    API/S
    TCP\/IP
    cache/DGS
    deploy/DRS
    query/S
    $ affixpack explain example/en.aff tech.dic redeployed apis
    redeployed: formed from deploy/DRS
      deploy -> deployed: suffix D adds "ed", as the word ends with [aeiou]y (rules line 18)
      deployed -> redeployed: prefix R adds "re" (rules line 7)
    apis: not in the dictionary, which has APIs

Removing `redeploys` splits its family, since R and S on one stem would bring it back:

    $ affixpack pack example/en.aff tech.dic --remove-word redeploys --out tech.dic
    14 words in 6 stems (0 added, 1 removed)
    $ grep deploy tech.dic
    deploy/DS
    redeploy/D
    $ affixpack expand example/en.aff tech.dic | grep deploy
    deploy
    deployed
    deploys
    redeploy
    redeployed

## Using it

- A list has one word on each line. The options that add and remove can be repeated.
- A list is refused as a dictionary if its first line is a number in digits that equals the count of
  its other lines, blank ones aside. To merge two dictionaries, `expand` one and add that list.
  This rule can't always tell them apart. A dictionary with a wrong count still passes as a list,
  so its count and lines such as `API/S` become words. A real list that fits the rule, such as `1` and
  `API`, or `0` alone, is refused: move the number down, or give it by `--add-word` or `--remove-word`.
- `pack` starts from DICTIONARY, or from nothing if you name none. It prints the new dictionary, or
  replaces the file that `--out` names. To update a dictionary, name it in both places. Another
  path or a link to the same file will do.
- If `--out` names any other file that isn't empty, `pack` refuses. To discard that file's words, as
  when you rebuild a dictionary from a list, give `--replace`.
- `pack` refuses to add a word that Hunspell would never match, and never changes one to make it fit.
  A dictionary that already has such words keeps them, and you can explain and remove them. They are:
  - A word that contains FROM, taken literally, if the rules have `ICONV FROM TO` and the two differ.
    With `ICONV ’ '`, add `don't` and not `don’t`.
  - A word that isn't all ASCII, if the rules have no SET line. Add `SET UTF-8` to them.
  - A word with a zero-width space (U+200B), a word joiner (U+2060) or a soft hyphen (U+00AD).
- Write a word that begins with a dash as `--add-word=--force`, or for `explain`, after `--`.
- The output is sorted, and depends only on the rules and the words, so it suits version control.
- The exit code is 0 for success, 1 if `explain` is given a word that isn't in the dictionary, and 2
  for a bad file or argument. A mistake in a file is reported with its line.
- Files are UTF-8. The rules may use PFX, SFX, FULLSTRIP and any FLAG style. Compounds, affixes of
  affixes, flag aliases and stem flags such as KEEPCASE are refused. NOTES.md has the details.
- Words are exact spellings. Your checker may be more lenient by itself, as in accepting `Cache`
  because it has `cache`.

A million words pack in 5 to 11 seconds, depending on the machine, with about 500 MB of memory, even
if there are thousands of rules.

## How sure it is

**Proved,** from the text of the files to the text that's printed or handed over to be saved:
- The dictionary that `pack` makes accepts exactly the old words and the added ones, less the removed
  ones, in the same capitalization. So there are no extras, and no relative is lost. Every list and
  word that's given counts, and the next run can read the result.
- `expand` prints each word that the dictionary accepts, once, and nothing else.
- `explain` shows every way in which a word is formed, and no other: the dictionary's line, each step,
  and the line of the rules file that states its rule. It says that a word isn't in the dictionary
  only if it isn't, and exits with 0 only if all the words are.
- Nothing is saved except by `pack`, at `--out`, and it reads the old words only once it has locked
  that file.
- Without `--replace`, the saved dictionary accepts every word that the file at `--out` did, by these
  rules, except those that you asked to remove.
- No dictionary is made for a request that both adds and removes a word, or that adds a word of the
  three kinds above that Hunspell would never match.
- The readers of lists and dictionaries refuse just the files that break the format in NOTES.md,
  which is stricter than Hunspell's, the lists that count their own lines, and the lists to add that
  have such a word.

These claims don't go through the program's own reader of dictionaries. src/meaning.stet says what a
dictionary's text stands for, and src/promises.stet says what each command does.

**Where the proofs stop:**
- The old words are those in the DICTIONARY that you name, as it is now. If it was cut short, `pack`
  warns you, which is only tested. Its first line is its count and never a word, so a plain list that
  begins with `404` loses that word, with the same warning, if you name it as DICTIONARY.
- They take the rules as the program read them. Each rule is proved to have the side, flag, affixes
  and condition text of its line. That a group has all its rules and no others, what a condition
  matches, and what `Y`, `FLAG` and `FULLSTRIP` allow are only tested.
- Only the words that you add are checked against ICONV and SET, and not those that are there already.
- They start once the command line has been sorted into options, and end where the text is given to
  Stet's library to print or save.
- They describe runs that succeed, on files that don't change between two reads. That a valid command
  does succeed, with no crash or hang, is only tested.
- The meaning of the two formats is our reading of Hunspell's. The tests compare with two separate
  models of it, and not with Hunspell itself.

**Checked on every run:** before anything is written, the new dictionary's text is read back and
expanded, and has to give the approved words. If it ever didn't, the program would stop with code
101. It's proved that it always does, and no other proof depends on this check.

**Only tested:**
- That a crash or a failing disk leaves the old file or the new one, that two updates at once both
  count, and that `--out` can't overwrite the rules or a list.
- Which paths count as DICTIONARY, that any other file at `--out` is refused even if it has no words
  to lose, and that of two runs that create one file, the later is refused.
- That each option is read as its name says, and that rules with unsupported features are refused.
- That the output is sorted, doesn't depend on the order of the words, has one line for each stem,
  and has no line or flag that could be dropped.
- That the result is small. It isn't always the smallest: over all 4,096 parts of a family of twelve
  words, it's at most one line above the best possible, and within 1% in total. Now and then it's
  longer than the dictionary that it started from.
- The error messages, the warnings and counts that `pack` reports, and that `explain` suggests the
  spellings that differ only in case.
