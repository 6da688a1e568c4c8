# Notes

## Open questions
- **Which checker?** SPEC.md describes the two files without naming them. They're taken to be
  Hunspell's .aff and .dic, and rules are applied as Hunspell applies them.
- **Do the writers use more of Hunspell than prefixes and suffixes?** SPEC.md speaks of nothing
  else. So a file that relies on compounds, affixes of affixes, flag aliases, or stem flags such as
  KEEPCASE and NOSUGGEST is refused, because packing it would silently change what the checker does.
- **What if one word is both added and removed?** The request is refused, and nothing is written.

## Rules that must always hold
1. The new dictionary accepts every approved word: the old ones and the added ones, less the
   removed ones.
2. It accepts no other word, not even one made by combining a prefix and a suffix.
3. Removing one form never removes its relatives.
4. A word keeps the capitalization that we gave it. "API", "Api" and "api" are three words.
5. An explanation is true: it shows every way in which the dictionary forms the word, and no other.
6. A run that fails or is cut off leaves our files as they were, and two runs that update the same
   dictionary don't lose each other's words.
