# Notes

## Open questions
- Should a list to sync be refused if it ends with spaces after its last newline? The ticket says
  that no sync succeeds from a list that ends in the middle of a line, but one of its cases syncs
  such a list. So a blank last line needs no newline, and a cut in a word's indent isn't seen.

## Rules that must always hold
1. The new dictionary accepts every approved word: the old ones and the added ones, less the
   removed ones. `--keepcase` and `--nosuggest` count as adding, and `--forbid` as removing.
   `--sync` adds the words on its lists, and removes every accepted word that no option adds.
2. It accepts no other word, not even one made by combining a prefix and a suffix.
3. Removing one form never removes its relatives.
4. A word keeps the capitalization that we gave it. "API", "Api" and "api" are three words.
5. An explanation is true: it shows every way in which the dictionary forms the word, and no other.
6. A run that's refused leaves our files as they were, and one that's cut off leaves the old
   dictionary or the new one. Two runs that update the same dictionary don't lose each other's words.
7. Without `--replace`, `pack` never takes a word out of the file at `--out` unless we asked to remove
   that word, even if another run has only just created the file. Leaving a word of DICTIONARY off
   a sync's lists is asking to remove it, even if another run has only just added it.
8. A word isn't added or given a mark if ICONV, a missing SET line or an invisible character, as
   README.md lists them, would keep the checker from matching it. No word is changed to make it fit.
9. A file that begins with the count of its other lines, as a dictionary does, is never read as a list.
10. Packing never changes a word's marks unless we named that word or a sync removes it, whatever
    happens to its relatives.
11. A forbidden word isn't accepted, and stays forbidden until `--unmark` names it.
12. A compound line is kept with its flags as they are, and no other line forms its stem.
13. After a sync that succeeds, `expand` prints exactly the words on the list, which include those
    that another option adds.
14. A sync whose lists have no words between them is refused, whatever the other options add.
15. No sync succeeds from a list that ends in the middle of a word's line.
16. `pack` refuses rules that have neither a PFX or SFX rule nor a line that says just `SET UTF-8`.
17. Every list that we name counts in full, or the run is refused. So no command takes one pipe for
    two of its inputs.

## Other rules
- The checker is Hunspell, and rules are applied as it applies them.
- Words are compared by code point, with no Unicode normalization, and are sorted that way.
- A word or a flag can't hold a space, a control character, a direction mark or a byte order mark.
  Blank lines and the spaces around a word are ignored. Lists and dictionaries have no comments.
- A request that both adds and removes a word is refused, whichever options name it.
- Removing a word that isn't accepted gives a warning, and isn't an error, so a run can be repeated.
  `--remove` warns of a forbidden word too, but never of one that `--forbid` also names.
- A list to sync is checked for its last newline before anything else in it. CR alone isn't one.
- A sync's `removed` lines come after any warnings, and include the words that `--remove` and
  `--forbid` took out. Words that `--replace` discards aren't counted, so they aren't listed.
- Each stem that's written is an approved word, a forbidden one or a compound line's, and has one
  line. If an old dictionary has a stem on two lines, their affix flags don't combine.
- A stem that ends with a backslash gets no flags, since the backslash would escape their slash. So
  such a word can't be given a mark. If it has one through an affix, and would need a line of its
  own, `pack` refuses until we unmark it, since it would lose the mark.
- A compound line that's there twice is refused, as each is another line that forms the stem.
- "Only in compounds" isn't a mark, so `--unmark` warns of a compound line's stem, and leaves it.
- The summary's stems count every line, including the forbidden and compound ones.
- A line of nothing but zero-width characters counts as blank. So a stem of those is written with a
  slash after it, even if it has no flags, and no list can name it. `--remove-word` can, and so can
  `--add-word` if it has only U+200C and U+200D. A soft hyphen isn't blank.
- A run stops at the first word that the checker won't match, and gives each kind of reason for it.
- The first ICONV line is a count, and not a conversion, even with a comment, as in `ICONV 1 # quotes`.
- A dictionary has to begin with a count, so an empty file is refused. If the count is wrong or the
  last line isn't ended, `pack` warns that words may be missing, and goes on. A group's count has to
  be right.
- A list's first line counts its others even with leading zeros, as in `002`, but not with a sign.
- A dictionary is refused if a stem has notes after it, such as `po:noun`, or a flag that isn't a
  group's, a mark's, COMPOUNDRULE's or ONLYINCOMPOUND's, since packing would drop them.
- A flag that two settings declare, even COMPOUNDRULE and ONLYINCOMPOUND, is refused on a line, and
  its mark can't be given. A setting that's repeated is still one: each of its flags is read as the
  mark, and the first that no other setting shares is written. `KEEPCASE KL` declares no mark.
- The rules may declare flags for NEEDAFFIX and the like, as long as no stem has one. No group may
  share any setting's flag. AF, COMPLEXPREFIXES, IGNORE and any SET but UTF-8 are refused. Rules
  without a SET line are read as UTF-8. ICONV only limits what can be added or marked. Other settings,
  including BREAK, are ignored, and so is one whose flag isn't spelled in the file's FLAG style.
- For rule 16, a header that counts no rules isn't a rule, and a SET line with a comment doesn't count.
- A condition has no ranges, so `[a-c]` is three characters. A rule without one always applies.
- `explain` shows a control character or a direction mark in a condition as U+FFFD.
- When a prefix and a suffix combine, the prefix's condition is tested on the suffixed word.
- `--out` can't be the rules, one of the lists, a device or a pipe, even with `--replace`. If it's
  given twice, the last one counts.
- A pipe that's named twice is refused before any file is read. A terminal or `/dev/null` isn't a pipe.
- `--replace` is refused without `--out`, and changes nothing if `--out` is DICTIONARY.
- Only a file of no bytes counts as empty at `--out`. A dictionary of no stems doesn't.
- If `--out` is a hard link to DICTIONARY, only that name gets the new words. It's then another file.
