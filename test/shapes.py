#!/usr/bin/env python3
"""Checks that the time to pack goes by the number of words, and not by the shape of their families.
The argument is the number of words for `check_shape`."""
import itertools
import random
import sys

from harness import CYRILLIC, check_as_quick, letters, run, run_on, write

WORDS = int(sys.argv[1]) if len(sys.argv) > 1 else 50_000
AFFIXES = 2000


def check_shape(side, group_size, per_stem, twist=None):
    """Each stem has `per_stem` of the affixes, which are in groups of `group_size`. A twist gives
    each group a twin that makes it needless, or each stem an affix on the other side, which joins
    all, some or none of the others. A first pack and an update are timed against as many words in
    small families, under the same rules."""
    print(f"{side} in groups of {group_size}, {per_stem} on a stem, twist: {twist}", flush=True)

    def add(affix, word, side=side):
        return word + affix if side == "SFX" else affix + word

    affixes = [letters(5) for _ in range(AFFIXES)]
    other_side = "PFX" if side == "SFX" else "SFX"
    groups = [(side, affixes[at:at + group_size]) for at in range(0, AFFIXES, group_size)]
    groups = groups * (2 if twist == "twins" else 1) + [(other_side, ["x"]), (side, ["q"])]
    rules = ["SET UTF-8", "FLAG num"]
    for flag, (kind, group) in enumerate(groups, 1):
        rules += [f"{kind} {flag} Y {len(group)}", *(f"{kind} {flag} 0 {affix} ." for affix in group)]
    write("rules.aff", rules)

    words = set()
    while len(words) < WORDS:
        stem = letters(7)
        family = [stem, *(add(affix, stem) for affix in random.sample(affixes, per_stem))]
        joined = {"all": len(family), "some": len(family) // 2, "none": 1}.get(twist, 0)
        words.update(family, (add("x", word, other_side) for word in family[:joined]))

    stems = [letters(7) for _ in range(len(words) // 2)]
    write("words.txt", stems + [add("q", stem) for stem in stems])
    limit = 8 * run("pack", "--add", "words.txt").seconds + 0.5

    write("words.txt", words)
    run("pack", "--add", "words.txt", "--out", "out.dic", "--replace", limit=limit)
    run("pack", "out.dic", "--add-word", "new", "--out", "out.dic", limit=limit)
    assert run("expand", "out.dic", limit=limit).stdout.split() == sorted(words | {"new"})


def check_many_flags():
    """Ten stems with 500 flags each should cost about as much as 1,000 stems with five."""
    flags = [first + second for first in "ABCDEFGHIJKLMNOPQRST" for second in "abcdefghijklmnopqrstuvwxy"]
    rules = ["FLAG long"]
    for flag in flags:
        rules += [f"SFX {flag} Y 1", f"SFX {flag} 0 {flag.lower()}"]

    few = run_on(rules, [f"stem{index}/{''.join(flags[:5])}" for index in range(1000)], "pack")
    stems = [f"stem{index}/{''.join(flags)}" for index in range(10)]
    many = run_on(rules, stems, "pack")
    assert many.stdout == "".join(line + "\n" for line in ["10", *stems])
    check_as_quick(many, few, "with many flags")


def check_incomplete_families():
    """A group of 2,000 that no stem can take should cost little more than a group of its first 20."""
    endings = [letters(5, CYRILLIC) for _ in range(2000)]
    write("words.txt", [stem + end for stem in [letters(7, CYRILLIC) for _ in range(25_000)]
                        for end in ["", *random.sample(endings[:20], 3)]])
    rules = [f"SFX 1 0 {end} ." for end in endings]
    few = run_on(["SFX 1 Y 20", *rules[:20]], [], "pack", "--add", "words.txt")
    many = run_on(["SFX 1 Y 2000", *rules], [], "pack", "--add", "words.txt")
    assert many.stdout == few.stdout
    check_as_quick(many, few, "with a large group")


random.seed(1)
for side, twist in itertools.product(["SFX", "PFX"], [None, "twins", "all", "some", "none"]):
    check_shape(side, 1, random.randint(100, 1000), twist)

# These stems have one of a large group's affixes, a few, many, all but one and all.
for side, group_size in itertools.product(["SFX", "PFX"], [AFFIXES, random.randint(100, 1000)]):
    for per_stem in 1, random.randint(2, 5), random.randint(20, 1000), AFFIXES - 1, AFFIXES:
        check_shape(side, group_size, per_stem, random.choice([None, "some"]))

check_many_flags()
check_incomplete_families()
