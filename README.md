# affixpack

affixpack keeps a spelling dictionary in step with a plain list of approved words. It's for writers
whose checker reads Hunspell's two files. The rules file (.aff) has groups of prefixes and suffixes,
and names each group by a flag. The dictionary (.dic) has stems with flags, so that the one line
`cache/DGS` stands for `cache`, `cached`, `caching` and `caches`.

You give affixpack the rules and the words. It chooses stems and flags that accept exactly those words,
in the capitalization that you gave them. It never changes the rules.

## Packing a list

Run these commands from the top of a checkout. The first builds the program as tmp/main, which you can
later put on your PATH as `affixpack`, and its output is left out here. The second packs a list, which
has one word on each line.

    $ stet build
    $ tmp/main pack example/en.aff --add example/words.txt --out tmp/tech.dic
    15 words in 5 stems (15 added, 0 removed)
    $ cat tmp/tech.dic
    5
    API/S
    TCP\/IP
    cache/DGS
    deploy/DRS
    query/S

To update a dictionary, name it after the rules and again at `--out`. Here we remove `redeploys`. That
splits its family, since R and S on one stem would bring the word back. `expand` prints every word
that a dictionary accepts, and shows that the relatives are still there.

    $ tmp/main pack example/en.aff tmp/tech.dic --remove-word redeploys --out tmp/tech.dic
    14 words in 6 stems (0 added, 1 removed)
    $ grep deploy tmp/tech.dic
    deploy/DS
    redeploy/D
    $ tmp/main expand example/en.aff tmp/tech.dic | grep deploy
    deploy
    deployed
    deploys
    redeploy
    redeployed

`explain` shows how a word is formed, or says that it isn't there.

    $ tmp/main explain example/en.aff tmp/tech.dic deployed apis
    deployed: formed from deploy/DS
      deploy -> deployed: suffix D adds "ed", as the word ends with [aeiou]y (rules line 18)
    apis: not in the dictionary, which has APIs

What's proved is that `pack` gives exactly the words that you asked for, and that `expand` and `explain`
tell the truth about them. That the result is small, and that saving it survives a crash, is only
tested. "How sure it is", below, has the whole answer.

## Keeping to one list

If the writers keep all their words in one list, `--sync` brings the dictionary into line with it.
Here the list no longer has `query` or `queries`, but still has `redeploys`, which we removed above.

    $ grep -v quer example/words.txt > tmp/words.txt
    $ tmp/main pack example/en.aff tmp/tech.dic --sync tmp/words.txt --out tmp/tech.dic
    removed queries
    removed query
    13 words in 4 stems (1 added, 2 removed)

- Each word on the list counts as added, and keeps any marks that it has. So it's refused wherever
  `--add` would refuse it. Every other accepted word is removed with its marks, and is named on
  standard error, in order. `expand` then prints exactly the list's words.
- Several lists count as one. If they have no words between them, `pack` refuses.
- Each list needs a newline after its last word, or `pack` refuses, since it may have been cut short.
  The other options don't need one. **A cut just after a newline can't be seen,** and nor can one in
  the blanks before a word. The sync then removes the missing words with their marks, so read its
  `removed` lines.
- The other options work as they do beside `--add`. A word that they add counts as being on the list
  for that run, so put it in the file before the next sync. A word can't be both listed and removed.
- Forbidden words stay forbidden, and compound lines stay. If such a line's stem is accepted, as in
  `1/n1`, it has to be on the list, or `pack` refuses. A list that `expand` made has those stems, and
  you can keep them in a second list.
- Name the dictionary as DICTIONARY to keep its marks. With none, a sync starts from nothing.

## Using it

    affixpack pack RULES [DICTIONARY] [--add LIST] [--remove LIST] [--sync LIST]
                   [--keepcase LIST] [--nosuggest LIST] [--forbid LIST] [--unmark LIST]
                   [--out FILE [--replace]]
    affixpack expand RULES DICTIONARY [--only MARK]
    affixpack explain RULES DICTIONARY WORD...

- `pack` starts from DICTIONARY, or from nothing if you name none. It prints the new dictionary, or
  replaces the file that `--out` names. To update a dictionary, name it in both places. Another
  path or a link to the same file will do.
- To discard the words of some other file at `--out`, as when you rebuild a dictionary from a list,
  give `--replace`.
- Each option that takes a list, except `--sync`, has a twin for one word, such as `--add-word WORD`.
  The options that name words or lists can be repeated.
- Write a word that begins with a dash as `--add-word=--force`, or for `explain`, after `--`.
- To merge two dictionaries, `expand` one and add that list. Its marks need a list each, from
  `expand --only`, and its compound lines have to be copied by hand.
- Files are UTF-8, and any input can be a pipe, such as `/dev/stdin`.
- Words are exact spellings. Your checker may be more lenient by itself, as in accepting `Cache`
  because it has `cache`.
- The output is sorted, and depends only on the rules, the words, their marks and the compound lines,
  so it suits version control.
- The exit code is 0 for success, 1 if `explain` is given a word that isn't accepted, and 2 for a
  bad file or argument. A mistake in a file is reported with its line.

## Marks

A mark tells the checker to treat a word specially. It accepts a `keepcase` word only in its own case,
never suggests a `nosuggest` word, and rejects a `forbidden` one. The rules have to declare a flag for
each mark that you use, with a KEEPCASE, NOSUGGEST or FORBIDDENWORD line such as `FORBIDDENWORD F`.

A word takes every mark of the lines whose stem it is, or if there are none, of the lines that form
it. A forbidden word isn't accepted, and has no other mark. So with `cache/S` and `caches/F`, only
`cache` is accepted.

| Option of `pack` | What it does to a word |
|-|-|
| `--unmark` | Clears its marks before any other option acts, or warns if it has none. A forbidden word is then absent. |
| `--keepcase`, `--nosuggest` | Adds it, with that mark beside any that it has. |
| `--forbid` | Removes it, and marks it forbidden. It needn't have been there. |
| `--add` | Adds it, and leaves its marks alone. A word that's still forbidden is refused. |
| `--remove` | Removes it with its marks, but a forbidden word stays forbidden. |
| `--sync` | As `--add` if it's on the list. If no option adds it, as `--remove`, but with no warning. |

- `pack` refuses to both add and remove a word. It refuses to give a mark that the rules don't
  declare, or any mark to a word that Hunspell would never match or that ends with a backslash.
- Words with the same marks are packed together, so a family splits where its marks differ. Each
  forbidden word has a line to itself. The summary's counts of words are of accepted ones.
- `expand --only MARK` prints the words that have that mark, in place of the accepted ones.
- `explain` ends a marked word's answer with a line such as `kubectl: keepcase, nosuggest`.

## Compounds

A line such as `1/n1` or `1th/tc`, whose flags all come from COMPOUNDRULE or ONLYINCOMPOUND, is kept
with its flags as they are. Its stem is accepted unless it has ONLYINCOMPOUND's flag. A dictionary is
refused if another line forms that stem, or if a line has compound flags beside others. `pack` refuses
to remove or mark the stem, or to add it if it isn't accepted.

**The compounds themselves aren't expanded or explained.** Your checker may accept `21st` from such
lines, but `expand` doesn't print it, and `explain` says that it isn't in the dictionary. Nor can
`--remove` take it out. On this page, "accepted" is only about the words that single lines form.

## What it refuses

A run that's refused says why, and leaves your files as they were. Beside the refusals above, there are
these. NOTES.md has the finer rules, and more of the mistakes in a file that the program can't see.

- **It won't overwrite another file.** If `--out` names a file that isn't DICTIONARY and isn't empty,
  `pack` refuses unless you give `--replace`.
- **It won't add a word that Hunspell would never match,** and never changes one to make it fit.
  A dictionary that already has such words keeps them, and you can explain and remove them. They are:
  - A word that contains FROM, taken literally, if the rules have `ICONV FROM TO` and the two differ.
    With `ICONV ’ '`, add `don't` and not `don’t`.
  - A word that isn't all ASCII, if the rules have no SET line. Add `SET UTF-8` to them.
  - A word with a zero-width space (U+200B), a word joiner (U+2060) or a soft hyphen (U+00AD).
- **It won't take a dictionary for a list.** A list is refused if its first line is a number in digits
  that equals the count of its other lines, blank ones aside. This rule can't always tell them apart.
  A dictionary with a wrong count still passes as a list, so its count and lines such as `API/S` become
  words. A real list that fits the rule, such as `1` and `API`, or `0` alone, is refused: move the
  number down, or give it by `--add-word` or `--remove-word`.
- **It won't take a list for the rules,** as it otherwise might if you left them out. `pack` refuses
  RULES that have neither a PFX or SFX rule nor a line that says just `SET UTF-8`, spaces aside. That's
  all it can tell: any file with one such line passes, even another language's rules, or yours cut
  short between two groups. `expand` and `explain` don't ask for either.
- **It won't read a pipe twice.** Every command refuses a pipe that's named for two inputs, even by two
  names. An ordinary file can be named twice.
- **It doesn't support all of Hunspell's format.** The rules may use PFX, SFX, FULLSTRIP and any FLAG
  style. Affixes of affixes and flag aliases are refused, and so is a flag on a stem that isn't for a
  group, a mark or compounds.

## Speed

A million words pack in seconds, with about 500 MB of memory, even if there are thousands of rules.
If marks split them into a million lines, it takes about 1 GB. An update packs every word again, so
it takes about as long. These times are for a million words on one machine, and yours may take twice
as long:

| Rules | Words | First pack | Adding a word |
|-|-|-|-|
| English | about five in a family | 4.3 s | 4.1 s |
| 2,000 flags of one suffix each | 200, 500 or 2,000 suffixes on each stem | 2.9 s | 2.8 s |
| One flag of 2,000 suffixes | three of them on each stem | 2.3 s | 2.0 s |
| The same | all of them on each stem | 2.2 s | 2.1 s |

These shapes are still slow:

| Shape | First pack | Adding a word |
|-|-|-|
| Stems take a large group, but few of its rules' conditions fit each: 5 of 2,000 | 44 s | 50 s |
| Stems have many prefix flags and many suffix flags that don't go together: 200 of each | 62 s | 65 s |
| Many flags form the same word: 200 that each add `s`. This also takes 11 GB | 77 s | 76 s |

## How sure it is

**When `pack` succeeds, the new dictionary has exactly the words and marks that you asked for.** No word
is lost, and no extra one slips in. That's proved, which means that it has been checked for every
possible input and not just for examples. So is the truth of what `expand` and `explain` print.

The proofs take the rules as the program read them, and most of that reading is only tested. So are
the messages, the size of the result, the speed, and that a crash or a second run can't damage the
saved file. Nothing has been compared with Hunspell itself, and no proof can tell that you named the
wrong file. The rest of this section gives the details.

### What is proved

These hold from the text of the files to the text that's printed or handed over to be saved.

- The dictionary that `pack` makes accepts exactly the old words and the added ones, less the removed
  ones, in the same capitalization. So there are no extras, and no relative is lost. Every list and
  word that's given counts, and the next run can read the result.
- After a sync, the dictionary accepts exactly the words on its lists and those that other options
  add. No sync succeeds if its lists have no words, or if one has no newline after its last word.
- Marks are given and cleared exactly as the table under "Marks" says. So until you unmark it, a word
  that stays accepted keeps its marks, and a forbidden word stays forbidden.
- Each line that's written forms only words that have exactly its marks. The compound lines are the
  old ones, flag for flag, and no other line forms their stems.
- `expand` prints each word that the dictionary accepts, or with `--only` each that has the mark, once,
  and nothing else.
- `explain` shows every way in which a word is formed, and no other: the dictionary's line, each step,
  and the line of the rules file that states its rule. Then it gives the word's marks. It says that a
  word isn't in the dictionary only if no line forms it, offers only accepted words in its place, and
  exits with 0 only if all the words are accepted.
- Nothing is saved except by `pack`, at `--out`, and it reads the old words only once it has locked
  that file.
- Without `--replace`, the file at `--out` loses no accepted word, except those that you remove, forbid
  or leave out of a sync. Its words are read by this run's rules.
- No dictionary is made from RULES that have neither a rule nor a line that says just `SET UTF-8`.
- No dictionary is made for a request that:
  - both adds and removes a word, or adds one that's still forbidden;
  - adds or marks a word that Hunspell would never match, of the three kinds under "What it refuses";
  - gives a mark that can't be written, or changes a compound line's stem.
- A list or a dictionary is refused if it breaks the format in NOTES.md, which is stricter than
  Hunspell's. A list is also refused if its first line counts its others, or if it adds or marks a word
  that Hunspell would never match, or if it's to be synced and its last word has no newline. Every
  other list and dictionary can be read.

These claims don't go through the program's own reader of dictionaries. src/meaning.stet says what a
dictionary's text stands for, and src/promises.stet says what each command does.

### Where the proofs stop

- They take each file as it is now, even if it was cut short or is the wrong one.
  - A list that was cut short gets no warning, unless it's to be synced and ends in a word's line.
  - If DICTIONARY was cut short, `pack` warns you, which is only tested. `expand` and `explain` don't.
  - DICTIONARY's first line is its count and never a word. So a plain list that begins with `404` loses
    that word, with the same warning, if you name it as DICTIONARY.
- The old words, marks and compound lines are DICTIONARY's. If `--out` names another file, only its
  accepted words are proved safe, and in a sync only those that you list. That `pack` refuses to
  overwrite such a file without `--replace`, and so keeps its marks too, is only tested.
- They take the rules as the program read them. Each rule is proved to have the side, flag, affixes
  and condition text of its line. The rest is only tested: that a group has all its rules and no
  others, what a condition matches, what `Y`, `FLAG` and `FULLSTRIP` allow, and which flags stand for
  marks and compounds.
- Only the words that you add or mark are checked against ICONV and SET, and not the others.
- They start once the command line has been sorted into options, and end where the text is given to
  Stet's library to print or save.
- They describe runs that succeed. That a valid command does succeed, with no crash or hang, is only
  tested.
- They assume that a file reads the same each time. A pipe doesn't, and that one can't be named twice
  is only tested.
- The meaning of the two formats is our reading of Hunspell's. The tests compare with separate
  models of it, and not with Hunspell itself.

### What every run of `pack` checks

Before anything is written, the new dictionary's text is read back
and expanded, and has to give the approved words, their marks and the compound lines. If it ever didn't,
the program would stop with code 101. It's proved that this check always passes, and no other proof
depends on it. Also, before a line drops the flags that it doesn't need, each word that it would lose
has to have another line. That check would stop the program too, and it's only tested that it passes.

### What is only tested

Tests check the following on examples and on generated inputs, but nothing proves it.

- That a crash or a failing disk leaves the old file or the new one, that two updates at once both
  count, and that `--out` can't overwrite the rules or a list.
- Which paths count as DICTIONARY, and that of two runs that create one file, the later is refused.
- That each option is read as its name says, and that rules with unsupported features are refused.
- That the output is sorted, doesn't depend on the order of the words, has one line for each stem,
  and has no line or affix flag that could be dropped without changing a word or its marks.
- That words with the same marks are packed as if they were the only ones, that marks follow the affix
  flags, and that each forbidden word has a line to itself.
- That the result is small. It isn't always the smallest: over all 4,096 parts of a family of twelve
  words, it's at most one line above the best possible, and within 1% in total. Now and then it's
  longer than the dictionary that it started from.
- That stems with many flags, and large groups however full, pack about as quickly as small families.
- The error messages, the warnings and counts that `pack` reports, and that `explain` suggests the
  spellings that differ only in case. A sync is proved to find just the words that it removed, but
  sorting and printing their `removed` lines is only tested.

## Working on it

src/main.stet runs the three commands, and is the place to start reading. A `pack` goes through
src/inputs.stet, which reads the files, src/revision.stet, which applies the request and has the words
packed, and src/saving.stet. Each module's tests are beside it, those of the whole command are in
src/main.tests and src/end_to_end/, and the scripts in test/ run the built program.

To check a change, run `stet prove --thorough`, and then `stet test --thorough --scripts`.
