# Reviews

## 2027-01-09, of 99b3c88

One bug, of speed. I found no wrong word or mark, and no panic.

### What I tried
- About 55,000 random jobs against a model of my own: every flag style, FULLSTRIP, slashes and
  backslashes, marks, compound lines, and every option with and without `--sync`. They compared
  words, marks, refusals, `removed` lines, counts, `--out`, repacking, and needless lines and flags.
  Most were run again with odd characters put into one file, to look for a panic.
- Mixed-up and cut-short files, symbolic links, pipes, the program piped into itself, full and closed
  outputs, 40 updates at once under two names, and a sync that was killed while it held the lock.
- A million words under several shapes of rules, a sync that removes half of them, and a 1 MB word.
- Hunspell isn't installed here, so nothing was compared with it.

### Bug: `pack` takes minutes when stems have many flags
Here each suffix has its own flag, and each stem takes many of them, as in a language such as Turkish.
This script writes 2,000 such rules, and a plain list:

    import sys, random
    stems, per = map(int, sys.argv[1:]); random.seed(1)
    word = lambda n: "".join(random.choices("abcdefghiklmnoprstuvyz", k=n))
    ends = [word(5) for _ in range(2000)]
    open("t.aff", "w").write("SET UTF-8\nFLAG num\n" + "".join(
        f"SFX {i} Y 1\nSFX {i} 0 {end} .\n" for i, end in enumerate(ends, 1)))
    open("t.txt", "w").write("".join(f"{stem}{end}\n" for stem in [word(7) for _ in range(stems)]
                                     for end in ["", *random.sample(ends, per)]))

Then run `affixpack pack t.aff --add t.txt --out t.dic --replace`. It should take seconds, as README.md
says: "A million words pack in 5 to 11 seconds … even if there are thousands of rules."

| Script's arguments | Words | `pack` | `expand` of the result |
|-|-|-|-|
| `100000 9` | 999,997 | 6 s | 0.4 s |
| `10000 100` | 1,009,974 | **169 s** | 1.1 s |
| `1000 200` | 200,988 | **141 s** | 0.4 s |

The words come out right. Repacking is as slow, with no change asked for: ten lines of 500 flags each,
which are 5,010 words, took 21 s. A million words from one flag of 100 rules took 2.4 s. English rules,
with a few flags on each stem, aren't affected.

### For the owner to decide
I saw each of these. They follow from what README.md or NOTES.md says, but could hurt a user.

1. **Should a sync stop when its list looks wrong?** Both of these save the result and exit with 0,
   and only the `removed` lines and the summary show it. Syncing again with the right list brings
   the words back, but not their marks. tech.dic has `cache/S`, `deploy/DRS` and `kubectl/K`.
   - A list that was cut short, to `cache\nkube`, leaves just `cache` and `kube`. Its unended last
     line gets no warning, though a dictionary's does.
   - A copy of tech.dic whose count is a stale `4`, given to `--sync`, removes all nine words. It
     leaves `4`, `cache\/S`, `deploy\/DRS` and `kubectl\/K`.
2. **Should `expand` and `explain` warn of a dictionary that was cut short?** Only `pack` does. For
   `3\ncache/S\ndeploy/D`, `expand` prints four words and exits with 0. README.md suggests making lists
   by `expand`, and such a list then looks whole to `--add` or `--sync`.
3. **Should a damaged DICTIONARY be refused?** If it's cut at `kubectl/`, a sync warns and goes on, and
   `kubectl` loses its mark. The plain list `404\nAPI\n`, named as DICTIONARY, loses `404` with a warning.
4. **Should one pipe be refused for two options?** The second gets an empty list, with no warning.
   `--keepcase /dev/stdin --nosuggest /dev/stdin` gives only keepcase, and `--remove /dev/stdin
   --forbid /dev/stdin` forbids nothing.
5. **Should a sync need the compound stems on its list?** This is NOTES.md's open question. With
   `1/n1` and `2/n`, the refusal names only `1`, so a writer finds the missing stems one run at a time.
6. **Should a sync keep an old word that Hunspell would never match?** If ICONV changes `’`, and `API/S`
   forms `API’s`, then a sync with the dictionary's own `expand` list is refused. The only way on is to
   drop that word.
