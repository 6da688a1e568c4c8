#!/usr/bin/env python3
"""Checks that the time to pack goes by the number of words, and not by the shape of their families.
Each shape is timed against as many words in small families, under the same rules, for a first pack
and for an update. These are CPU times, so a busy machine makes no difference. The argument is the
number of words."""
import itertools
import os
import random
import resource
import subprocess
import sys

WORDS = int(sys.argv[1]) if len(sys.argv) > 1 else 50_000
AFFIXES = 2000


def letters(count):
    return "".join(random.choices("abcdefghiklmnoprstuvyz", k=count))


def write(path, lines):
    with open(path, "w") as file:
        file.writelines(line + "\n" for line in lines)


def cpu_time():
    usage = resource.getrusage(resource.RUSAGE_CHILDREN)
    return usage.ru_utime + usage.ru_stime


def run(command, *arguments, limit=None):
    """Returns what the command printed, and the CPU time that it took. It's stopped at the limit."""
    def set_limit():
        resource.setrlimit(resource.RLIMIT_CPU, (int(limit) + 1,) * 2)

    start = cpu_time()
    done = subprocess.run([os.environ["PROGRAM"], command, "rules.aff", *arguments],
                          capture_output=True, text=True, preexec_fn=limit and set_limit)
    taken = cpu_time() - start
    assert limit is None or taken < limit, f"it took over {limit:.1f} s"
    assert done.returncode == 0, done.stderr
    return done.stdout, taken


def check(side, group_size, per_stem, twist=None):
    """Each stem has `per_stem` of the affixes, which are in groups of `group_size`. A twist gives
    each group a twin that makes it needless, or each stem an affix on the other side, which joins
    all, some or none of the others."""
    print(f"{side} in groups of {group_size}, {per_stem} on a stem, twist: {twist}", flush=True)

    def add(affix, word, side=side):
        return word + affix if side == "SFX" else affix + word

    affixes = [letters(5) for _ in range(AFFIXES)]
    other_side = "PFX" if side == "SFX" else "SFX"
    groups = [(side, affixes[at:at + group_size]) for at in range(0, AFFIXES, group_size)]
    groups = groups * (2 if twist == "twins" else 1) + [(other_side, ["x"]), (side, ["q"])]
    rules = ["SET UTF-8", "FLAG num"]
    for flag, (kind, group) in enumerate(groups, 1):
        rules += [f"{kind} {flag} Y {len(group)}", *(f"{kind} {flag} 0 {affix} ." for affix in group)]
    write("rules.aff", rules)

    words = set()
    while len(words) < WORDS:
        stem = letters(7)
        family = [stem, *(add(affix, stem) for affix in random.sample(affixes, per_stem))]
        joined = {"all": len(family), "some": len(family) // 2, "none": 1}.get(twist, 0)
        words.update(family, (add("x", word, other_side) for word in family[:joined]))

    stems = [letters(7) for _ in range(len(words) // 2)]
    write("words.txt", stems + [add("q", stem) for stem in stems])
    limit = 8 * run("pack", "--add", "words.txt")[1] + 0.5

    write("words.txt", words)
    _, first = run("pack", "--add", "words.txt", "--out", "out.dic", "--replace", limit=limit)
    _, update = run("pack", "out.dic", "--add-word", "new", "--out", "out.dic", limit=limit)
    assert run("expand", "out.dic", limit=limit)[0].split() == sorted(words | {"new"})
    print(f"  {first:.1f} s to pack, and {update:.1f} s to update, of {limit:.1f} s allowed")


random.seed(1)
for side, twist in itertools.product(["SFX", "PFX"], [None, "twins", "all", "some", "none"]):
    check(side, 1, random.randint(100, 1000), twist)

# These stems have one of a large group's affixes, a few, many, all but one and all.
for side, group_size in itertools.product(["SFX", "PFX"], [AFFIXES, random.randint(100, 1000)]):
    for per_stem in 1, random.randint(2, 5), random.randint(20, 1000), AFFIXES - 1, AFFIXES:
        check(side, group_size, per_stem, random.choice([None, "some"]))
