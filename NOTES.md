# Notes

## Rules that must always hold
1. The new dictionary accepts exactly the approved words: the old ones and the added ones, less the
   removed ones. So a prefix and a suffix never combine into an extra word, and removing one form
   never removes its relatives. `--keepcase` and `--nosuggest` count as adding, and `--forbid` as
   removing. `--sync` adds the words on its lists, and removes every accepted word that no option
   adds, so `expand` then prints just the added words.
2. A word keeps the capitalization that we gave it. "API", "Api" and "api" are three words.
3. Packing never changes a word's marks unless we named that word or a sync removes it, whatever
   happens to its relatives. A forbidden word isn't accepted, and stays forbidden until `--unmark`
   names it.
4. A compound line is kept with its flags as they are, and no other line forms its stem.
5. A word isn't added or given a mark if ICONV, a missing SET line or an invisible character, as
   README.md lists them, would keep the checker from matching it. No word is changed to make it fit.
6. An explanation is true: it shows every way in which the dictionary forms the word, and no other.
7. A run that's refused leaves our files as they were, and one that's cut off leaves the old
   dictionary or the new one. Two runs that update the same dictionary don't lose each other's words.
8. Without `--replace`, `pack` never takes a word out of the file at `--out` unless we asked to remove
   that word, even if another run has only just created the file. Leaving a word of DICTIONARY off
   a sync's lists is asking to remove it, even if another run has only just added it.
9. A sync is refused if its lists have no words between them, whatever the other options add, or if
   one of them ends in the middle of a word's line. That's checked before anything else in the list.
   CR alone doesn't end a line. Spaces after the last newline are a blank line, and need no newline.
10. A file that begins with the count of its other lines, as a dictionary does, is never read as a
    list. The count may have leading zeros, as in `002`, but not a sign.
11. `pack` refuses rules that have neither a PFX or SFX rule nor a line that says just `SET UTF-8`.
    A header that counts no rules isn't a rule, and a SET line with a comment isn't such a line,
    though it does let us add words that aren't ASCII.
12. Every list that we name counts in full, or the run is refused. So a command that names one pipe
    for two inputs is refused before any file is read. A terminal or `/dev/null` isn't a pipe.

## Other rules

### Words and lists
- Words are compared by code point, with no Unicode normalization, and are sorted that way.
- A word or a flag can't hold a space, a control character, a direction mark or a byte order mark.
  Blank lines and the spaces around a word are ignored. Lists and dictionaries have no comments.
- A line of nothing but zero-width characters counts as blank. So a stem of those is written with a
  slash after it, even if it has no flags, and no list can name it. `--remove-word` can, and so can
  `--add-word` if it has only U+200C and U+200D. A soft hyphen isn't blank.

### The rules file
- Rules are applied as Hunspell applies them. When a prefix and a suffix combine, the prefix's
  condition is tested on the suffixed word.
- A condition has no ranges, so `[a-c]` is three characters. A rule without one always applies.
- Whatever follows a rule's affix is its condition, even a comment or a no-break space. So neither
  `SFX S 0 s # plural` nor `SFX S 0 s [^y]` with such a space after it forms `LANs` from `LAN/S`.
- A group's count has to be right. But one that's too high isn't seen if it takes in just the flag's
  next group, whose header is then read as a rule: `SFX S N 1` replaces a final `N` with `1`.
- Rules that were cut short get no warning, even if their last line isn't ended. A rule that has lost
  its condition that way always applies.
- Rules whose lines end with CR alone, or that are in UTF-16 with no byte order mark, are read as
  having no groups. So `pack` refuses them, and the other commands refuse any stem that has a flag.
- The rules may declare flags for NEEDAFFIX and the like, as long as no stem has one. No group may
  share any setting's flag. AF, COMPLEXPREFIXES, IGNORE and any SET but UTF-8 are refused. Rules
  without a SET line are read as UTF-8. ICONV only limits what can be added or marked. Other settings,
  including BREAK, are ignored, and so is one whose flag isn't spelled in the file's FLAG style.
- A flag that two settings declare, even COMPOUNDRULE and ONLYINCOMPOUND, is refused on a line, and
  its mark can't be given. A setting that's repeated is still one: each of its flags is read as the
  mark, and the first that no other setting shares is written. `KEEPCASE KL` declares no mark.
- The first ICONV line is a count, and not a conversion, even with a comment, as in `ICONV 1 # quotes`.

### The dictionary
- A dictionary has to begin with a count, so an empty file is refused. If the count is wrong or the
  last line isn't ended, `pack` warns that words may be missing, and goes on. So if the file was cut
  at `kubectl/`, that word loses its mark.
- A dictionary is refused if a stem has notes after it, such as `po:noun`, or a flag that isn't a
  group's, a mark's, COMPOUNDRULE's or ONLYINCOMPOUND's, since packing would drop them.
- Each stem that's written is an approved word, a forbidden one or a compound line's, and has one
  line. If an old dictionary has a stem on two lines, their affix flags don't combine.
- A stem that ends with a backslash gets no flags, since the backslash would escape their slash. So
  such a word can't be given a mark. If it has one through an affix, and would need a line of its
  own, `pack` refuses until we unmark it, since it would lose the mark.
- A compound line that's there twice is refused, as each is another line that forms the stem.

### Syncing
- A sync doesn't stop because it would remove many words, or all of them, as it does if its list is a
  dictionary with a stale count. Syncing the right list brings the words back, but not their marks.
- A list that `expand` made from a dictionary that was cut short looks whole, and gets no warning.
- A sync can't keep an old word that the checker won't match, such as `API’s` under `ICONV ’ '`. Even
  the dictionary's own `expand` list is refused until that word is taken off it.
- If several compound lines' stems are missing from the list, the refusal names only the first.

### Saving
- `--out` can't be the rules, one of the lists, a device or a pipe, even with `--replace`. If it's
  given twice, the last one counts.
- `--replace` is refused without `--out`, and changes nothing if `--out` is DICTIONARY.
- The file at `--out` keeps its permissions.
- Only a file of no bytes counts as empty at `--out`. A dictionary of no stems doesn't.
- If `--out` is a hard link to DICTIONARY, only that name gets the new words. It's then another file.

### Messages
- Removing a word that isn't accepted gives a warning, and isn't an error, so a run can be repeated.
  `--remove` warns of a forbidden word too, but never of one that `--forbid` also names.
- "Only in compounds" isn't a mark, so `--unmark` warns of a compound line's stem, and leaves it.
- A sync's `removed` lines come after any warnings, and include the words that `--remove` and
  `--forbid` took out. Words that `--replace` discards aren't counted, so they aren't listed.
- The summary's stems count every line, including the forbidden and compound ones.
- A run stops at the first word that the checker won't match, and gives each kind of reason for it.
- `explain` shows a control character or a direction mark in a condition as U+FFFD.
