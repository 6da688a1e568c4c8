# Notes

## Open questions
None.

## Rules that must always hold
1. The new dictionary accepts every approved word: the old ones and the added ones, less the
   removed ones.
2. It accepts no other word, not even one made by combining a prefix and a suffix.
3. Removing one form never removes its relatives.
4. A word keeps the capitalization that we gave it. "API", "Api" and "api" are three words.
5. An explanation is true: it shows every way in which the dictionary forms the word, and no other.
6. A run that's refused leaves our files as they were, and one that's cut off leaves the old
   dictionary or the new one. Two runs that update the same dictionary don't lose each other's words.
7. Without `--replace`, `pack` never takes a word out of the file at `--out` unless we asked to remove
   that word, even if another run has only just created the file.
8. A word isn't added if ICONV, a missing SET line or an invisible character, as README.md lists them,
   would keep the checker from matching it. No word is changed to make it fit.
9. A file that begins with the count of its other lines, as a dictionary does, is never read as a list.

## Other rules
- The checker is Hunspell, and rules are applied as it applies them.
- Words are compared by code point, with no Unicode normalization, and are sorted that way.
- A word or a flag can't hold a space, a control character, a direction mark or a byte order mark.
  Blank lines and the spaces around a word are ignored. Lists and dictionaries have no comments.
- A request that both adds and removes a word is refused.
- Removing a word that isn't there gives a warning, and isn't an error, so a run can be repeated.
- Each stem that's written is itself an approved word, and has one line. If an old dictionary has a
  stem on two lines, their flags don't combine.
- A stem that ends with a backslash gets no flags, since the backslash would escape their slash.
- A line of nothing but zero-width characters counts as blank. So a stem of those is written with a
  slash after it, even if it has no flags, and no list can name it. `--remove-word` can, and so can
  `--add-word` if it has only U+200C and U+200D. A soft hyphen isn't blank.
- A run stops at the first word that the checker won't match, and gives each kind of reason for it.
- The first ICONV line is a count, and not a conversion, even with a comment, as in `ICONV 1 # quotes`.
- A dictionary has to begin with a count, so an empty file is refused. If the count is wrong or the
  last line isn't ended, `pack` warns that words may be missing, and goes on. A group's count has to
  be right.
- A list's first line counts its others even with leading zeros, as in `002`, but not with a sign.
- A dictionary is refused if a stem has notes after it, such as `po:noun`, or a flag that names no
  group, since packing would drop them.
- The rules may declare flags for compounds, KEEPCASE and the like, as long as no stem has one and
  no group shares one. AF, COMPLEXPREFIXES, IGNORE and any SET but UTF-8 are refused. Rules without
  a SET line are read as UTF-8. ICONV only limits what can be added. Other settings, including BREAK,
  are ignored, and so is one whose flag isn't spelled in the file's FLAG style.
- A condition has no ranges, so `[a-c]` is three characters. A rule without one always applies.
- `explain` shows a control character or a direction mark in a condition as U+FFFD.
- When a prefix and a suffix combine, the prefix's condition is tested on the suffixed word.
- `--out` can't be the rules, one of the lists, a device or a pipe, even with `--replace`. If it's
  given twice, the last one counts.
- `--replace` is refused without `--out`, and changes nothing if `--out` is DICTIONARY.
- Only a file of no bytes counts as empty at `--out`. A dictionary of no stems doesn't.
- If `--out` is a hard link to DICTIONARY, only that name gets the new words. It's then another file.
