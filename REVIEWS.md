# Reviews

Both bugs of speed below have since been fixed. The owner has answered the questions: a list to sync
that ends in a word (1), a pipe that's named twice (4) and a file that isn't rules (8) are now refused,
as README.md says. The rest stay as the program answers them.

## 2027-01-09, of 99b3c88

One bug, of speed. I found no wrong word or mark, and no panic.

### What I tried
- About 55,000 random jobs against a model of my own: every flag style, FULLSTRIP, slashes and
  backslashes, marks, compound lines, and every option with and without `--sync`. They compared
  words, marks, refusals, `removed` lines, counts, `--out`, repacking, and needless lines and flags.
  Most were run again with odd characters put into one file, to look for a panic.
- Mixed-up and cut-short files, symbolic links, pipes, the program piped into itself, full and closed
  outputs, 40 updates at once under two names, and a sync that was killed while it held the lock.
- A million words under several shapes of rules, a sync that removes half of them, and a 1 MB word.
- Hunspell isn't installed here, so nothing was compared with it.

### Bug: `pack` takes minutes when stems have many flags
Here each suffix has its own flag, and each stem takes many of them, as in a language such as Turkish.
This script writes 2,000 such rules, and a plain list:

    import sys, random
    stems, per = map(int, sys.argv[1:]); random.seed(1)
    word = lambda n: "".join(random.choices("abcdefghiklmnoprstuvyz", k=n))
    ends = [word(5) for _ in range(2000)]
    open("t.aff", "w").write("SET UTF-8\nFLAG num\n" + "".join(
        f"SFX {i} Y 1\nSFX {i} 0 {end} .\n" for i, end in enumerate(ends, 1)))
    open("t.txt", "w").write("".join(f"{stem}{end}\n" for stem in [word(7) for _ in range(stems)]
                                     for end in ["", *random.sample(ends, per)]))

Then run `affixpack pack t.aff --add t.txt --out t.dic --replace`. It should take seconds, as README.md
says: "A million words pack in 5 to 11 seconds … even if there are thousands of rules."

| Script's arguments | Words | `pack` | `expand` of the result |
|-|-|-|-|
| `100000 9` | 999,997 | 6 s | 0.4 s |
| `10000 100` | 1,009,974 | **169 s** | 1.1 s |
| `1000 200` | 200,988 | **141 s** | 0.4 s |

The words come out right. Repacking is as slow, with no change asked for: ten lines of 500 flags each,
which are 5,010 words, took 21 s. A million words from one flag of 100 rules took 2.4 s. English rules,
with a few flags on each stem, aren't affected.

### For the owner to decide
I saw each of these. They follow from what README.md or NOTES.md says, but could hurt a user.

1. **Should a sync stop when its list looks wrong?** Both of these save the result and exit with 0,
   and only the `removed` lines and the summary show it. Syncing again with the right list brings
   the words back, but not their marks. tech.dic has `cache/S`, `deploy/DRS` and `kubectl/K`.
   - A list that was cut short, to `cache\nkube`, leaves just `cache` and `kube`. Its unended last
     line gets no warning, though a dictionary's does.
   - A copy of tech.dic whose count is a stale `4`, given to `--sync`, removes all nine words. It
     leaves `4`, `cache\/S`, `deploy\/DRS` and `kubectl\/K`.
2. **Should `expand` and `explain` warn of a dictionary that was cut short?** Only `pack` does. For
   `3\ncache/S\ndeploy/D`, `expand` prints four words and exits with 0. README.md suggests making lists
   by `expand`, and such a list then looks whole to `--add` or `--sync`.
3. **Should a damaged DICTIONARY be refused?** If it's cut at `kubectl/`, a sync warns and goes on, and
   `kubectl` loses its mark. The plain list `404\nAPI\n`, named as DICTIONARY, loses `404` with a warning.
4. **Should one pipe be refused for two options?** The second gets an empty list, with no warning.
   `--keepcase /dev/stdin --nosuggest /dev/stdin` gives only keepcase, and `--remove /dev/stdin
   --forbid /dev/stdin` forbids nothing.
5. **Should a sync need the compound stems on its list?** This is NOTES.md's open question. With
   `1/n1` and `2/n`, the refusal names only `1`, so a writer finds the missing stems one run at a time.
6. **Should a sync keep an old word that Hunspell would never match?** If ICONV changes `’`, and `API/S`
   forms `API’s`, then a sync with the dictionary's own `expand` list is refused. The only way on is to
   drop that word.

## 2027-01-09, second review, of 1cda8c9

One more bug, also of speed. I found no wrong word or mark from sound files, and no panic. The code
hasn't changed since the review above, so its bug and its questions still stand.

### What I tried
I looked where the review above didn't.
- 63,732 words taken from real manuals and source code, under the usual 23 groups of English rules.
  By a model of my own, the result has exactly those words. It has 54,446 lines, and a search for the
  fewest found 54,439. That search gave up on one family.
- Large groups of rules, with whole families and with parts of them, and large prefix groups beside
  large suffix groups. Apart from the bug, about a million words took 5 to 14 s. They took 26 s when
  200 prefixes and 200 suffixes each fitted every stem, but never together.
- A dictionary that was edited by hand, replaced or deleted during `pack`, and a file that appeared at
  `--out` meanwhile. No change was lost.
- `--out` as a dangling link, a loop of links, `/dev/stdout`, a 255-byte name and a name that isn't
  UTF-8. The file's permissions are kept.
- Words that look like options, empty arguments, 40,000 `--add-word`s, over 6,000 lists to sync, and
  50,000 words to explain.
- Damaged and unusual rules files, as under "For the owner to decide".
- As before, nothing was compared with Hunspell, which isn't installed.

### Bug: `pack` takes minutes when a large group's families are incomplete
Here there's just one flag, and no line of the result has it. Its group has 2,000 endings, as a heavily
inflected language may, and the list has only three of them for each stem, as one gathered from real
text would. This script writes the rules and the list:

    import sys, random
    rules, stems, per = map(int, sys.argv[1:]); random.seed(1)
    word = lambda n: "".join(random.choices("abcdefghiklmnoprstuvyz", k=n))
    ends = [word(5) for _ in range(rules)]
    open("t.aff", "w").write(f"SET UTF-8\nSFX A Y {rules}\n" + "".join(
        f"SFX A 0 {end} .\n" for end in ends))
    open("t.txt", "w").write("".join(f"{stem}{end}\n" for stem in [word(7) for _ in range(stems)]
                                     for end in ["", *random.sample(ends, per)]))

Then run `affixpack pack t.aff --add t.txt --out t.dic --replace`. It should take seconds, as README.md
says: "A million words pack in 5 to 11 seconds … even if there are thousands of rules."

| Script's arguments | Families | Words | `pack` |
|-|-|-|-|
| `2000 500 2000` | whole | 1,000,000 | 12 s |
| `100 250000 3` | incomplete | 999,986 | 7 s |
| `2000 25000 3` | incomplete | 100,000 | **46 s** |
| `2000 250000 3` | incomplete | 999,987 | **665 s** |

The words come out right, and `expand` prints the last result in 0.6 s. Every later update is as slow:
one `--add-word` to the 100,000 words took 73 s. The first and last rows and that update were timed
with other runs going on. English rules aren't affected, and nor were groups of 500 or 720 rules whose
conditions let only 12 to 50 of them fit a stem.

### For the owner to decide
I saw each of these. They go on from the six above. Each exits with 0 and gives no warning.

7. **Should rules that were cut short get a warning?** A dictionary's unended last line gets one, but
   the rules' doesn't, and a rule without a condition always applies. Cut the last six bytes off
   example/en.aff, so that it ends with `SFX G 0 ing`, and sync the list `queue`, `queueing` and
   `queuing`. That saves `queue/G`, which under the whole rules doesn't accept `queueing`.
8. **Should a file with no rule or setting be refused as RULES?** With the rules left out by mistake,
   `pack words.txt --out tech.dic --replace` reads the list as rules, and saves a dictionary of no
   words. Rules whose lines end with CR alone are also read as having no groups, and so are rules in
   UTF-16 without a byte order mark. Then `--add` packs nothing.
9. **Should a rule that looks like a header be refused?** NOTES.md says that a group's count has to be
   right, but one that's too high can take in the flag's next group. With the four lines `SFX S Y 3`,
   `SFX S 0 s .`, `SFX S N 1` and `SFX S 0 es .`, the third is read as a rule, and `LAN/S` forms `LA1`.
10. **Should a condition be refused if it's a comment, or has a space that can't be seen?** Neither
    `SFX S 0 s # plural` nor `SFX S 0 s [^y]` with a no-break space after it forms `LANs` from `LAN/S`.
