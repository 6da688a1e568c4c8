#!/usr/bin/env python3
"""Checks that the built program packs quickly with a large rules file. It compares CPU times, so a
slow or busy machine makes no difference."""
import itertools
import os
import random
import resource
import subprocess


def letters(count):
    return "".join(random.choices("абвгдежзиклмнопрстуя", k=count))


def write(path, lines):
    with open(path, "w", encoding="utf-8") as file:
        file.writelines(line + "\n" for line in lines)


def cpu_time():
    usage = resource.getrusage(resource.RUSAGE_CHILDREN)
    return usage.ru_utime + usage.ru_stime


def run(command, rules, stems, *options):
    """Returns what the command printed, and the CPU time that it took."""
    write("rules.aff", ["SET UTF-8", "FLAG num", *rules])
    write("stems.dic", [str(len(stems)), *stems])
    start = cpu_time()
    done = subprocess.run([os.environ["PROGRAM"], command, "rules.aff", "stems.dic", *options],
                          stdout=subprocess.PIPE, check=True)
    return done.stdout, cpu_time() - start


def check_inflected_language():
    """It has 7,200 rules, and each stem has a dozen forms."""
    endings = [letters(2) for _ in range(12)]
    rules = []
    for flag in range(1, 101):
        rules.append(f"SFX {flag} Y 72")
        rules += [f"SFX {flag} {random.choice([end, end[1], 0])} {letters(3)} [^{letters(2)}]{end}"
                  for end in endings * 6]

    stems = [f"{letters(7)}{random.choice(endings)}/{random.randint(1, 50)},{random.randint(51, 100)}"
             for _ in range(10_000)]
    _, expanding = run("expand", rules, stems)
    _, packing = run("pack", rules, stems)
    assert packing < 30 * expanding + 1, f"{packing:.1f} s to pack, and {expanding:.1f} s to expand"


def check_unused_rules(side, group_size, strips):
    """Rules whose affixes are on no word should cost little more than reading them."""
    used = ["SFX 1 Y 1", "SFX 1 0 s ."]
    unused = []
    for flag in range(2, 2 + 10_000 // group_size):
        unused.append(f"{side} {flag} Y {group_size}")
        unused += [f"{side} {flag} {letters(2) if strips else 0} x{letters(random.randint(1, 6))} ."
                   for _ in range(group_size)]

    stems = [f"{letters(8)}/1" for _ in range(20_000)]
    plain, few = run("pack", used, stems)
    packed, many = run("pack", used + unused, stems)
    assert packed == plain
    assert many < 5 * few + 0.5, f"{side} in groups of {group_size}: {many:.1f} s, and not {few:.1f} s"


def check_many_flags():
    """Ten stems with 500 flags each should cost about as much as 1,000 stems with five."""
    flags = [first + second for first in "ABCDEFGHIJKLMNOPQRST" for second in "abcdefghijklmnopqrstuvwxy"]
    rules = ["FLAG long"]
    for flag in flags:
        rules += [f"SFX {flag} Y 1", f"SFX {flag} 0 {flag.lower()}"]

    _, few = run("pack", rules, [f"stem{index}/{''.join(flags[:5])}" for index in range(1000)])
    stems = [f"stem{index}/{''.join(flags)}" for index in range(10)]
    packed, many = run("pack", rules, stems)
    assert packed.decode() == "".join(line + "\n" for line in ["10", *stems])
    assert many < 5 * few + 0.5, f"with many flags: {many:.1f} s, and not {few:.1f} s"


def check_incomplete_families():
    """A group of 2,000 that no stem can take should cost little more than a group of its first 20."""
    endings = [letters(5) for _ in range(2000)]
    write("words.txt", [stem + end for stem in [letters(7) for _ in range(25_000)]
                        for end in ["", *random.sample(endings[:20], 3)]])
    rules = [f"SFX 1 0 {end} ." for end in endings]
    plain, few = run("pack", ["SFX 1 Y 20", *rules[:20]], [], "--add", "words.txt")
    packed, many = run("pack", ["SFX 1 Y 2000", *rules], [], "--add", "words.txt")
    assert packed == plain
    assert many < 5 * few + 0.5, f"with a large group: {many:.1f} s, and not {few:.1f} s"


def check_conversions():
    """Korean rules have an ICONV line for each of 11,172 syllables."""
    table = ["ICONV 11172", *(f"ICONV {chr(0xAC00 + index)} x" for index in range(11_172))]
    write("words.txt", [letters(8) for _ in range(50_000)])
    plain, few = run("pack", [], [], "--add", "words.txt")
    packed, many = run("pack", table, [], "--add", "words.txt")
    assert packed == plain
    assert many < 5 * few + 0.5, f"with ICONV: {many:.1f} s, and not {few:.1f} s"


random.seed(1)
for shape in itertools.product(["SFX", "PFX"], [1, 100], [False, True]):
    check_unused_rules(*shape)

check_inflected_language()
check_conversions()
check_many_flags()
check_incomplete_families()
