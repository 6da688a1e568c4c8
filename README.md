# affixpack

Packs a plain word list into a Hunspell dictionary: stems with flags that accept exactly the same
words. It reads the prefix and suffix rules (.aff), and never changes them.

    affixpack pack RULES [DICTIONARY] [--add LIST] [--remove LIST]
                   [--add-word WORD] [--remove-word WORD] [--out FILE]
    affixpack expand RULES DICTIONARY
    affixpack explain RULES DICTIONARY WORD...

To build it, run `stet build`, and put tmp/main on your PATH as `affixpack`.

## An example

    $ affixpack pack example/en.aff --add example/words.txt --out tech.dic
    15 words in 5 stems (15 added, 0 removed)
    $ cat tech.dic
    5
    API/S
    TCP\/IP
    cache/DGS
    deploy/DRS
    query/S
    $ affixpack explain example/en.aff tech.dic redeployed apis
    redeployed: formed from deploy/DRS
      deploy -> deployed: suffix D adds "ed", as the word ends with [aeiou]y (rules line 18)
      deployed -> redeployed: prefix R adds "re" (rules line 7)
    apis: not in the dictionary, which has APIs

Removing `redeploys` splits its family, since R and S on one stem would bring it back:

    $ affixpack pack example/en.aff tech.dic --remove-word redeploys --out tech.dic
    14 words in 6 stems (0 added, 1 removed)
    $ grep deploy tech.dic
    deploy/DS
    redeploy/D
    $ affixpack expand example/en.aff tech.dic | grep deploy
    deploy
    deployed
    deploys
    redeploy
    redeployed

## Using it

- A list has one word on each line. The options that add and remove can be repeated.
- `pack` starts from DICTIONARY, or from nothing if you name none. It prints the new dictionary, or
  replaces the file that `--out` names. To update a dictionary, name it in both places.
- The output is sorted, and depends only on the rules and the words, so it suits version control.
- The exit code is 0 for success, 1 if `explain` is given a word that isn't in the dictionary, and 2
  for a bad file or argument. A mistake in a file is reported with its line.
- Files are UTF-8. The rules may use PFX, SFX, FULLSTRIP and any FLAG style. Compounds, affixes of
  affixes, flag aliases and stem flags such as KEEPCASE are refused. NOTES.md has the details.
- Words are exact spellings. Your checker may be more lenient by itself, as in accepting `Cache`
  because it has `cache`.

A million words pack in about 6 seconds, with 430 MB of memory.

## How sure it is

**Proved,** for rules and stems once they've been read:
- Expanding gives every word that the stems and their flags form, and no other.
- The ways that `explain` finds for a word are all the ways in which it's formed, and no others.
- A request is refused if it both adds and removes a word.

**Checked on every run:** before anything is written, the new dictionary's text is read back and
expanded. It has to give exactly the old words and the added ones, less the removed ones, in the
same capitalization. So there are no extras, and no relative is lost. It's proved that a new
dictionary is only produced if that holds. If it ever didn't, the program would stop with code 101.

**Only tested:**
- Reading the three kinds of file, and the wording of explanations.
- That packing always passes its check, and leaves no line or flag that could be dropped.
- That the result is small. It isn't always the smallest: over all 4,096 parts of a family of twelve
  words, it's at most one line above the best possible, and within 1% in total.
- That the checked text is what's saved, that a crash leaves the old file or the new one, and that
  two updates at once both count.
- That the rules mean what they do in Hunspell. The tests compare with two separate models of it,
  and not with Hunspell itself.
