# affixpack

Packs a plain word list into a Hunspell dictionary: stems with flags that accept exactly the same
words. It reads the prefix and suffix rules (.aff), and never changes them.

    affixpack pack RULES [DICTIONARY] [--add LIST] [--remove LIST] [--sync LIST]
                   [--keepcase LIST] [--nosuggest LIST] [--forbid LIST] [--unmark LIST]
                   [--out FILE [--replace]]
    affixpack expand RULES DICTIONARY [--only MARK]
    affixpack explain RULES DICTIONARY WORD...

Each option that takes a list, except `--sync`, has a twin for one word, such as `--add-word WORD`.

To build it, run `stet build`, and put tmp/main on your PATH as `affixpack`.

## An example

    $ affixpack pack example/en.aff --add example/words.txt --out tech.dic
    15 words in 5 stems (15 added, 0 removed)
    $ cat tech.dic
    5
    API/S
    TCP\/IP
    cache/DGS
    deploy/DRS
    query/S
    $ affixpack explain example/en.aff tech.dic redeployed apis
    redeployed: formed from deploy/DRS
      deploy -> deployed: suffix D adds "ed", as the word ends with [aeiou]y (rules line 18)
      deployed -> redeployed: prefix R adds "re" (rules line 7)
    apis: not in the dictionary, which has APIs

Removing `redeploys` splits its family, since R and S on one stem would bring it back:

    $ affixpack pack example/en.aff tech.dic --remove-word redeploys --out tech.dic
    14 words in 6 stems (0 added, 1 removed)
    $ grep deploy tech.dic
    deploy/DS
    redeploy/D
    $ affixpack expand example/en.aff tech.dic | grep deploy
    deploy
    deployed
    deploys
    redeploy
    redeployed

## Using it

- A list has one word on each line. The options that name words or lists can be repeated.
- A list is refused as a dictionary if its first line is a number in digits that equals the count of
  its other lines, blank ones aside. To merge two dictionaries, `expand` one and add that list. Its
  marks need a list each, from `expand --only`, and its compound lines have to be copied by hand.
  This rule can't always tell them apart. A dictionary with a wrong count still passes as a list,
  so its count and lines such as `API/S` become words. A real list that fits the rule, such as `1` and
  `API`, or `0` alone, is refused: move the number down, or give it by `--add-word` or `--remove-word`.
- `pack` starts from DICTIONARY, or from nothing if you name none. It prints the new dictionary, or
  replaces the file that `--out` names. To update a dictionary, name it in both places. Another
  path or a link to the same file will do.
- `pack` refuses RULES that have neither a PFX or SFX rule nor a line that says just `SET UTF-8`,
  spaces aside. So a word list can't take their place if you leave them out. That's all it can tell:
  any file with one such line passes, even another language's rules, or yours cut short between two
  groups. `expand` and `explain` don't ask for either.
- If `--out` names any other file that isn't empty, `pack` refuses. To discard that file's words, as
  when you rebuild a dictionary from a list, give `--replace`.
- `pack` refuses to add a word that Hunspell would never match, and never changes one to make it fit.
  A dictionary that already has such words keeps them, and you can explain and remove them. They are:
  - A word that contains FROM, taken literally, if the rules have `ICONV FROM TO` and the two differ.
    With `ICONV ’ '`, add `don't` and not `don’t`.
  - A word that isn't all ASCII, if the rules have no SET line. Add `SET UTF-8` to them.
  - A word with a zero-width space (U+200B), a word joiner (U+2060) or a soft hyphen (U+00AD).
- Any input can be a pipe, such as `/dev/stdin`. But a pipe can be read only once, so every command
  refuses one that's named for two inputs, even by two names. An ordinary file can be named twice.
- Write a word that begins with a dash as `--add-word=--force`, or for `explain`, after `--`.
- The output is sorted, and depends only on the rules, the words, their marks and the compound lines,
  so it suits version control.
- The exit code is 0 for success, 1 if `explain` is given a word that isn't accepted, and 2 for a
  bad file or argument. A mistake in a file is reported with its line.
- Files are UTF-8. The rules may use PFX, SFX, FULLSTRIP and any FLAG style. Affixes of affixes, flag
  aliases and stem flags other than those below are refused. NOTES.md has the details.
- Words are exact spellings. Your checker may be more lenient by itself, as in accepting `Cache`
  because it has `cache`.

## Speed

A million words pack in seconds, with about 500 MB of memory, even if there are thousands of rules.
If marks split them into a million lines, it takes about 1 GB. An update packs every word again, so
it takes about as long. These times are for a million words on one machine, and yours may take twice
as long:

| Rules | Words | First pack | Adding a word |
|-|-|-|-|
| English | about five in a family | 4.3 s | 4.1 s |
| 2,000 flags of one suffix each | 200, 500 or 2,000 suffixes on each stem | 2.9 s | 2.8 s |
| One flag of 2,000 suffixes | three of them on each stem | 2.3 s | 2.0 s |
| The same | all of them on each stem | 2.2 s | 2.1 s |

These shapes are still slow:

| Shape | First pack | Adding a word |
|-|-|-|
| Stems take a large group, but few of its rules' conditions fit each: 5 of 2,000 | 44 s | 50 s |
| Stems have many prefix flags and many suffix flags that don't go together: 200 of each | 62 s | 65 s |
| Many flags form the same word: 200 that each add `s`. This also takes 11 GB | 77 s | 76 s |

## Keeping to one list

If the writers keep all their words in one list, `--sync` brings the dictionary into line with it.
Here the list no longer has `query` or `queries`, but still has `redeploys`, which we removed above:

    $ grep -v quer example/words.txt > words.txt
    $ affixpack pack example/en.aff tech.dic --sync words.txt --out tech.dic
    removed queries
    removed query
    13 words in 4 stems (1 added, 2 removed)

- Each word on the list counts as added, and keeps any marks that it has. So it's refused wherever
  `--add` would refuse it. Every other accepted word is removed with its marks, and is named on
  standard error, in order. `expand` then prints exactly the list's words.
- Several lists count as one. If they have no words between them, `pack` refuses.
- Each list needs a newline after its last word, or `pack` refuses, since it may have been cut short.
  The other options don't need one. **A cut just after a newline can't be seen,** and nor can one in
  the blanks before a word. The sync then removes the missing words with their marks, so read its
  `removed` lines.
- The other options work as they do beside `--add`. A word that they add counts as being on the list
  for that run, so put it in the file before the next sync. A word can't be both listed and removed.
- Forbidden words stay forbidden, and compound lines stay. If such a line's stem is accepted, as in
  `1/n1`, it has to be on the list, or `pack` refuses. A list that `expand` made has those stems, and
  you can keep them in a second list.
- Name the dictionary as DICTIONARY to keep its marks. With none, a sync starts from nothing.

## Marks

The flags that KEEPCASE, NOSUGGEST and FORBIDDENWORD declare in the rules are the marks `keepcase`,
`nosuggest` and `forbidden`. A word takes every mark of the lines whose stem it is, or if there are
none, of the lines that form it. A forbidden word isn't accepted, and has no other mark. So with
`cache/S` and `caches/F`, only `cache` is accepted.

| Option of `pack` | What it does to a word |
|-|-|
| `--unmark` | Clears its marks before any other option acts, or warns if it has none. A forbidden word is then absent. |
| `--keepcase`, `--nosuggest` | Adds it, with that mark beside any that it has. |
| `--forbid` | Removes it, and marks it forbidden. It needn't have been there. |
| `--add` | Adds it, and leaves its marks alone. A word that's still forbidden is refused. |
| `--remove` | Removes it with its marks, but a forbidden word stays forbidden. |
| `--sync` | As `--add` if it's on the list. If no option adds it, as `--remove`, but with no warning. |

- `pack` refuses to both add and remove a word. It refuses to give a mark that the rules don't
  declare, or any mark to a word that Hunspell would never match or that ends with a backslash.
- Words with the same marks are packed together, so a family splits where its marks differ. Each
  forbidden word has a line to itself. The summary's counts of words are of accepted ones.
- `expand --only MARK` prints the words that have that mark, in place of the accepted ones.
- `explain` ends a marked word's answer with a line such as `kubectl: keepcase, nosuggest`.

## Compounds

A line such as `1/n1` or `1th/tc`, whose flags all come from COMPOUNDRULE or ONLYINCOMPOUND, is kept
with its flags as they are. Its stem is accepted unless it has ONLYINCOMPOUND's flag. A dictionary is
refused if another line forms that stem, or if a line has compound flags beside others. `pack` refuses
to remove or mark the stem, or to add it if it isn't accepted.

**The compounds themselves aren't expanded or explained.** Your checker may accept `21st` from such
lines, but `expand` doesn't print it, and `explain` says that it isn't in the dictionary. Nor can
`--remove` take it out. Here and below, "accepted" is only about the words that single lines form.

## How sure it is

**Proved,** from the text of the files to the text that's printed or handed over to be saved:
- The dictionary that `pack` makes accepts exactly the old words and the added ones, less the removed
  ones, in the same capitalization. So there are no extras, and no relative is lost. Every list and
  word that's given counts, and the next run can read the result.
- After a sync, the dictionary accepts exactly the words on its lists and those that other options
  add. No sync succeeds if its lists have no words, or if one has no newline after its last word.
- Marks are given and cleared exactly as the table under "Marks" says. So until you unmark it, a word
  that stays accepted keeps its marks, and a forbidden word stays forbidden.
- Each line that's written forms only words that have exactly its marks. The compound lines are the
  old ones, flag for flag, and no other line forms their stems.
- `expand` prints each word that the dictionary accepts, or with `--only` each that has the mark, once,
  and nothing else.
- `explain` shows every way in which a word is formed, and no other: the dictionary's line, each step,
  and the line of the rules file that states its rule. Then it gives the word's marks. It says that a
  word isn't in the dictionary only if no line forms it, offers only accepted words in its place, and
  exits with 0 only if all the words are accepted.
- Nothing is saved except by `pack`, at `--out`, and it reads the old words only once it has locked
  that file.
- Without `--replace`, the file at `--out` loses no accepted word, except those that you remove, forbid
  or leave out of a sync. Its words are read by this run's rules.
- No dictionary is made from RULES that have neither a rule nor a line that says just `SET UTF-8`.
- No dictionary is made for a request that:
  - both adds and removes a word, or adds one that's still forbidden;
  - adds or marks a word that Hunspell would never match, of the three kinds under "Using it";
  - gives a mark that can't be written, or changes a compound line's stem.
- A list or a dictionary is refused if it breaks the format in NOTES.md, which is stricter than
  Hunspell's. A list is also refused if its first line counts its others, or if it adds or marks a word
  that Hunspell would never match, or if it's to be synced and its last word has no newline. Every
  other list and dictionary can be read.

These claims don't go through the program's own reader of dictionaries. src/meaning.stet says what a
dictionary's text stands for, and src/promises.stet says what each command does.

**Where the proofs stop:**
- They take each file as it is now, even if it was cut short or is the wrong one.
  - A list that was cut short gets no warning, unless it's to be synced and ends in a word's line.
  - If DICTIONARY was cut short, `pack` warns you, which is only tested. `expand` and `explain` don't.
  - DICTIONARY's first line is its count and never a word. So a plain list that begins with `404` loses
    that word, with the same warning, if you name it as DICTIONARY.
- The old words, marks and compound lines are DICTIONARY's. If `--out` names another file, only its
  accepted words are proved safe, and in a sync only those that you list. That `pack` refuses to
  overwrite such a file without `--replace`, and so keeps its marks too, is only tested.
- They take the rules as the program read them. Each rule is proved to have the side, flag, affixes
  and condition text of its line. The rest is only tested: that a group has all its rules and no
  others, what a condition matches, what `Y`, `FLAG` and `FULLSTRIP` allow, and which flags stand for
  marks and compounds.
- Only the words that you add or mark are checked against ICONV and SET, and not the others.
- They start once the command line has been sorted into options, and end where the text is given to
  Stet's library to print or save.
- They describe runs that succeed. That a valid command does succeed, with no crash or hang, is only
  tested.
- They assume that a file reads the same each time. A pipe doesn't, and that one can't be named twice
  is only tested.
- The meaning of the two formats is our reading of Hunspell's. The tests compare with separate
  models of it, and not with Hunspell itself.

**Checked on every run of `pack`:** before anything is written, the new dictionary's text is read back
and expanded, and has to give the approved words, their marks and the compound lines. If it ever didn't,
the program would stop with code 101. It's proved that this check always passes, and no other proof
depends on it. Also, before a line drops the flags that it doesn't need, each word that it would lose
has to have another line. That check would stop the program too, and it's only tested that it passes.

**Only tested:**
- That a crash or a failing disk leaves the old file or the new one, that two updates at once both
  count, and that `--out` can't overwrite the rules or a list.
- Which paths count as DICTIONARY, and that of two runs that create one file, the later is refused.
- That each option is read as its name says, and that rules with unsupported features are refused.
- That the output is sorted, doesn't depend on the order of the words, has one line for each stem,
  and has no line or affix flag that could be dropped without changing a word or its marks.
- That words with the same marks are packed as if they were the only ones, that marks follow the affix
  flags, and that each forbidden word has a line to itself.
- That the result is small. It isn't always the smallest: over all 4,096 parts of a family of twelve
  words, it's at most one line above the best possible, and within 1% in total. Now and then it's
  longer than the dictionary that it started from.
- That stems with many flags, and large groups however full, pack about as quickly as small families.
- The error messages, the warnings and counts that `pack` reports, and that `explain` suggests the
  spellings that differ only in case. A sync is proved to find just the words that it removed, but
  sorting and printing their `removed` lines is only tested.
