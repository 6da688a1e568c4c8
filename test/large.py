#!/usr/bin/env python3
"""Packs and edits a large list with the built program, and checks each result with an expander
of its own. The argument is the number of word families."""
import random
import re
import sys

from harness import read, run, write

FAMILIES = int(sys.argv[1]) if len(sys.argv) > 1 else 20_000

# Each rule is (strip, add, condition).
PREFIXES = {"U": [("", "un", ".")], "A": [("", "re", ".")], "P": [("", "pre", ".")],
            "I": [("", "im", "[bmp]"), ("", "in", "[^bmp]")]}
SUFFIXES = {
    "S": [("y", "ies", "[^aeiou]y"), ("", "s", "[aeiou]y"), ("", "es", "[sxzh]"),
          ("", "s", "[^sxzhy]")],
    "D": [("", "d", "e"), ("y", "ied", "[^aeiou]y"), ("", "ed", "[^ey]"), ("", "ed", "[aeiou]y")],
    "G": [("e", "ing", "e"), ("", "ing", "[^e]")],
    "R": [("", "r", "e"), ("", "er", "[^e]")],
    "B": [("e", "able", "e"), ("", "able", "[^e]")],
    "M": [("", "'s", ".")],
}
ALONE = "IB"  # These flags don't combine.

# The odd numbers are only in compounds, and the even ones are accepted.
COMPOUNDS = [f"{number}/{'tc' if number % 2 else 'n'}" for number in range(FAMILIES)]
NUMBERS = {str(number) for number in range(0, FAMILIES, 2)}


def suffixed(word, flags):
    return {word[:len(word) - len(strip)] + add
            for flag in flags for strip, add, condition in SUFFIXES.get(flag, [])
            if len(word) > len(strip) and re.search(condition + "$", word)}


def prefixed(word, flags):
    return {add + word for flag in flags for _, add, condition in PREFIXES.get(flag, [])
            if re.match(condition, word)}


def forms(stem, flags):
    combining = [flag for flag in flags if flag not in ALONE]
    both = [prefixed(word, combining) for word in suffixed(stem, combining)]
    return {stem}.union(suffixed(stem, flags), prefixed(stem, flags), *both)


def printed(command, *arguments):
    """Returns the lines that a command prints for the dictionary, which is always out.dic."""
    return run(command, "out.dic", *arguments).stdout.splitlines()


def check_words(approved):
    """Returns the number of stems."""
    count, *lines = read("out.dic")
    assert int(count) == len(lines)
    assert set().union(*(forms(*line.partition("/")[::2]) for line in lines)) == approved
    assert printed("expand") == sorted(approved)
    return len(lines)


def write_rules():
    rules = ["SET UTF-8", "KEEPCASE K", "NOSUGGEST !", "FORBIDDENWORD F", "ONLYINCOMPOUND c",
             "COMPOUNDRULE 1", "COMPOUNDRULE n*t"]
    for side, groups in ("PFX", PREFIXES), ("SFX", SUFFIXES):
        for flag, group in groups.items():
            rules.append(f"{side} {flag} {'N' if flag in ALONE else 'Y'} {len(group)}")
            rules += [f"{side} {flag} {strip or 0} {add} {condition}" for strip, add, condition in group]
    write("rules.aff", rules)


def draw_words():
    words = set()
    for _ in range(FAMILIES):
        stem = "".join(random.choices("abcdeeéghiklmnoprstuxy", k=random.randint(3, 9)))
        stem = random.choice([stem, stem, stem.upper(), stem.title()])
        words |= forms(stem, [flag for flag in [*PREFIXES, *SUFFIXES] if random.random() < 0.3])
    return words


def check_packing(words):
    """Makes the dictionary from a shuffled list, and returns its number of stems."""
    write("words.txt", random.sample(sorted(words), len(words)))
    run("pack", "--add", "words.txt", "-o", "out.dic")
    stems = check_words(words)
    assert stems <= FAMILIES, "it should do as well as the stems that made the list"
    return stems


def check_removing(words, stems):
    """Removing a tenth of the words leaves gaps in many families. Returns the words that are left."""
    removed = random.sample(sorted(words), len(words) // 10)
    write("removed.txt", removed)
    run("pack", "out.dic", "--remove", "removed.txt", "-o", "out.dic")
    approved = words - set(removed)
    assert check_words(approved) <= stems + len(removed) * 2
    assert printed("pack") == read("out.dic"), "packing again should change nothing"
    assert printed("explain", min(approved))[0].startswith(min(approved) + ": ")
    return approved


def add_compounds():
    """Adds as many compound lines as there are families, and returns all the dictionary's lines."""
    lines = read("out.dic")[1:] + COMPOUNDS
    write("out.dic", [str(len(lines)), *lines])
    return lines


def check_marking(approved, removed):
    """Marks split the families further. Returns each mark's words, and leaves a list of them in a
    file with the mark's name."""
    keepcase, nosuggest = (set(random.sample(sorted(approved), len(approved) // 3)) for _ in range(2))
    forbidden = removed | set(sorted(approved - keepcase - nosuggest)[::10])
    marked = {"keepcase": keepcase, "nosuggest": nosuggest, "forbidden": forbidden}
    for mark, words in marked.items():
        write(mark, words)
    run("pack", "out.dic", "-o", "out.dic",
        "--keepcase", "keepcase", "--nosuggest", "nosuggest", "--forbid", "forbidden")

    lines = read("out.dic")[1:]
    assert set(lines) >= set(COMPOUNDS)
    for line in lines:
        stem, _, flags = line.partition("/")
        for word in forms(stem, flags):
            assert [word in words for words in marked.values()] == [flag in flags for flag in "K!F"], line
    for mark, words in marked.items():
        assert printed("expand", "--only", mark) == sorted(words)
    assert printed("expand") == sorted((approved - forbidden) | NUMBERS)
    assert printed("explain", min(keepcase - nosuggest))[-1].endswith(": keepcase")
    return marked


def check_unmarking(approved, marked, unmarked_lines):
    """Clearing every mark, and adding back what was only forbidden, gives the lines that there were.
    This saves nothing."""
    write("back", approved & marked["forbidden"])
    _, *lines = printed("pack", "--add", "back", "--unmark", "forbidden",
                        "--unmark", "keepcase", "--unmark", "nosuggest")
    assert sorted(lines) == sorted(unmarked_lines)


def check_syncing(approved, marked):
    """A sync to half of the words and some new ones reports the other half, and keeps the marks."""
    accepted = approved - marked["forbidden"]
    kept = set(random.sample(sorted(accepted), len(approved) // 2))
    listed = kept | NUMBERS | {f"new-{number}" for number in range(FAMILIES)}
    write("words.txt", listed)
    synced = run("pack", "out.dic", "--sync", "words.txt", "-o", "out.dic")
    gone = sorted(accepted - kept)
    *reported, summary = synced.stderr.splitlines()
    assert reported == [f"removed {word}" for word in gone]
    assert summary.endswith(f"({FAMILIES:,} added, {len(gone):,} removed)")
    assert printed("expand") == sorted(listed)
    assert set(read("out.dic")) >= set(COMPOUNDS)
    for mark, words in marked.items():
        left = words if mark == "forbidden" else words & kept
        assert printed("expand", "--only", mark) == sorted(left)


def main():
    """Each step starts from the dictionary that the one before it left."""
    random.seed(1)
    write_rules()
    words = draw_words()
    stems = check_packing(words)
    approved = check_removing(words, stems)
    unmarked_lines = add_compounds()
    marked = check_marking(approved, words - approved)
    check_unmarking(approved, marked, unmarked_lines)
    check_syncing(approved, marked)


main()
