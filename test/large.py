#!/usr/bin/env python3
"""Packs and edits a large list with the built program, and checks each result with an expander
of its own. The argument is the number of word families."""
import os
import random
import re
import subprocess
import sys
import time

# Each rule is (strip, add, condition).
PREFIXES = {"U": [("", "un", ".")], "A": [("", "re", ".")], "P": [("", "pre", ".")],
            "I": [("", "im", "[bmp]"), ("", "in", "[^bmp]")]}
SUFFIXES = {
    "S": [("y", "ies", "[^aeiou]y"), ("", "s", "[aeiou]y"), ("", "es", "[sxzh]"),
          ("", "s", "[^sxzhy]")],
    "D": [("", "d", "e"), ("y", "ied", "[^aeiou]y"), ("", "ed", "[^ey]"), ("", "ed", "[aeiou]y")],
    "G": [("e", "ing", "e"), ("", "ing", "[^e]")],
    "R": [("", "r", "e"), ("", "er", "[^e]")],
    "B": [("e", "able", "e"), ("", "able", "[^e]")],
    "M": [("", "'s", ".")],
}
ALONE = "IB"  # These flags don't combine.


def suffixed(word, flags):
    return {word[:len(word) - len(strip)] + add
            for flag in flags for strip, add, condition in SUFFIXES.get(flag, [])
            if len(word) > len(strip) and re.search(condition + "$", word)}


def prefixed(word, flags):
    return {add + word for flag in flags for _, add, condition in PREFIXES.get(flag, [])
            if re.match(condition, word)}


def forms(stem, flags):
    combining = [flag for flag in flags if flag not in ALONE]
    both = [prefixed(word, combining) for word in suffixed(stem, combining)]
    return {stem}.union(suffixed(stem, flags), prefixed(stem, flags), *both)


def read(path):
    with open(path, encoding="utf-8") as file:
        return file.read().splitlines()


def write(path, lines):
    with open(path, "w", encoding="utf-8") as file:
        file.writelines(line + "\n" for line in lines)


def run(*arguments, stderr=None):
    start = time.monotonic()
    done = subprocess.run([os.environ["PROGRAM"], *arguments], stdout=subprocess.PIPE, stderr=stderr,
                          check=True)
    print(f"{arguments[0]} took {time.monotonic() - start:.2f} s")
    return done.stdout.decode().splitlines()


def check(approved):
    """Returns the number of stems."""
    count, *lines = read("out.dic")
    assert int(count) == len(lines)
    assert set().union(*(forms(*line.partition("/")[::2]) for line in lines)) == approved
    assert run("expand", "rules.aff", "out.dic") == sorted(approved)
    return len(lines)


rules = ["SET UTF-8", "KEEPCASE K", "NOSUGGEST !", "FORBIDDENWORD F", "ONLYINCOMPOUND c",
         "COMPOUNDRULE 1", "COMPOUNDRULE n*t"]
for side, groups in ("PFX", PREFIXES), ("SFX", SUFFIXES):
    for flag, group in groups.items():
        rules.append(f"{side} {flag} {'N' if flag in ALONE else 'Y'} {len(group)}")
        rules += [f"{side} {flag} {strip or 0} {add} {condition}" for strip, add, condition in group]
write("rules.aff", rules)

random.seed(1)
families = int(sys.argv[1]) if len(sys.argv) > 1 else 20_000
approved = set()
for _ in range(families):
    stem = "".join(random.choices("abcdeeéghiklmnoprstuxy", k=random.randint(3, 9)))
    stem = random.choice([stem, stem, stem.upper(), stem.title()])
    approved |= forms(stem, [flag for flag in [*PREFIXES, *SUFFIXES] if random.random() < 0.3])

write("words.txt", random.sample(sorted(approved), len(approved)))
run("pack", "rules.aff", "--add", "words.txt", "-o", "out.dic")
stems = check(approved)
assert stems <= families, "it should do as well as the stems that made the list"

# Removing a tenth of the words leaves gaps in many families.
removed = random.sample(sorted(approved), len(approved) // 10)
write("removed.txt", removed)
run("pack", "rules.aff", "out.dic", "--remove", "removed.txt", "-o", "out.dic")
approved -= set(removed)
assert check(approved) <= stems + len(removed) * 2

packed = read("out.dic")
assert run("pack", "rules.aff", "out.dic") == packed, "packing again should change nothing"
assert run("explain", "rules.aff", "out.dic", min(approved))[0].startswith(min(approved) + ": ")

# Marks split the families further, among as many compound lines as there are families.
compounds = [f"{number}/{'tc' if number % 2 else 'n'}" for number in range(families)]
write("out.dic", [str(len(packed) - 1 + len(compounds)), *packed[1:], *compounds])
keepcase, nosuggest = (set(random.sample(sorted(approved), len(approved) // 3)) for _ in range(2))
forbidden = set(removed) | set(sorted(approved - keepcase - nosuggest)[::10])
marked = {"keepcase": keepcase, "nosuggest": nosuggest, "forbidden": forbidden}
for mark, words in marked.items():
    write(mark, words)
run("pack", "rules.aff", "out.dic", "-o", "out.dic",
    "--keepcase", "keepcase", "--nosuggest", "nosuggest", "--forbid", "forbidden")

lines = read("out.dic")[1:]
assert set(lines) >= set(compounds)
for line in lines:
    stem, _, flags = line.partition("/")
    for word in forms(stem, flags):
        assert [word in words for words in marked.values()] == [flag in flags for flag in "K!F"], line
for mark, words in marked.items():
    assert run("expand", "rules.aff", "out.dic", "--only", mark) == sorted(words)
numbers = {str(number) for number in range(0, families, 2)}
assert run("expand", "rules.aff", "out.dic") == sorted((approved - forbidden) | numbers)
assert run("explain", "rules.aff", "out.dic", min(keepcase - nosuggest))[-1].endswith(": keepcase")

# Clearing every mark, and adding back what was only forbidden, gives the lines that there were.
write("back", approved & forbidden)
unmarked = run("pack", "rules.aff", "out.dic", "--add", "back", "--unmark", "forbidden",
               "--unmark", "keepcase", "--unmark", "nosuggest")
assert sorted(unmarked[1:]) == sorted(packed[1:] + compounds)

# A sync to half of the words and some new ones reports the other half, and keeps the marks.
kept = set(random.sample(sorted(approved - forbidden), len(approved) // 2))
listed = kept | numbers | {f"new-{number}" for number in range(families)}
write("words.txt", listed)
with open("report", "w") as report:
    run("pack", "rules.aff", "out.dic", "--sync", "words.txt", "-o", "out.dic", stderr=report)
gone = sorted(approved - forbidden - kept)
*reported, summary = read("report")
assert reported == [f"removed {word}" for word in gone]
assert summary.endswith(f"({families:,} added, {len(gone):,} removed)")
assert run("expand", "rules.aff", "out.dic") == sorted(listed)
assert set(read("out.dic")) >= set(compounds)
for mark, words in marked.items():
    left = words if mark == "forbidden" else words & kept
    assert run("expand", "rules.aff", "out.dic", "--only", mark) == sorted(left)
