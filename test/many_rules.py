#!/usr/bin/env python3
"""Checks that the built program packs quickly with a large rules file. It compares CPU times, so a
slow or busy machine makes no difference."""
import itertools
import random

from harness import CYRILLIC, check_as_quick, letters, run_on, write


def check_inflected_language():
    """It has 7,200 rules, and each stem has a dozen forms."""
    endings = [letters(2, CYRILLIC) for _ in range(12)]
    rules = []
    for flag in range(1, 101):
        rules.append(f"SFX {flag} Y 72")
        for end in endings * 6:
            strip, add = random.choice([end, end[1], 0]), letters(3, CYRILLIC)
            rules.append(f"SFX {flag} {strip} {add} [^{letters(2, CYRILLIC)}]{end}")

    stems = [f"{letters(7, CYRILLIC)}{random.choice(endings)}"
             f"/{random.randint(1, 50)},{random.randint(51, 100)}" for _ in range(10_000)]
    expanding = run_on(rules, stems, "expand").seconds
    packing = run_on(rules, stems, "pack").seconds
    assert packing < 30 * expanding + 1, f"{packing:.1f} s to pack, and {expanding:.1f} s to expand"


def check_unused_rules(side, group_size, strips):
    """Rules whose affixes are on no word should cost little more than reading them."""
    used = ["SFX 1 Y 1", "SFX 1 0 s ."]
    unused = []
    for flag in range(2, 2 + 10_000 // group_size):
        unused.append(f"{side} {flag} Y {group_size}")
        for _ in range(group_size):
            strip = letters(2, CYRILLIC) if strips else 0
            unused.append(f"{side} {flag} {strip} x{letters(random.randint(1, 6), CYRILLIC)} .")

    stems = [f"{letters(8, CYRILLIC)}/1" for _ in range(20_000)]
    few = run_on(used, stems, "pack")
    many = run_on(used + unused, stems, "pack")
    assert many.stdout == few.stdout
    check_as_quick(many, few, f"{side} in groups of {group_size}")


def check_conversions():
    """Korean rules have an ICONV line for each of 11,172 syllables."""
    table = ["ICONV 11172", *(f"ICONV {chr(0xAC00 + index)} x" for index in range(11_172))]
    write("words.txt", [letters(8, CYRILLIC) for _ in range(50_000)])
    few = run_on([], [], "pack", "--add", "words.txt")
    many = run_on(table, [], "pack", "--add", "words.txt")
    assert many.stdout == few.stdout
    check_as_quick(many, few, "with ICONV")


random.seed(1)
for shape in itertools.product(["SFX", "PFX"], [1, 100], [False, True]):
    check_unused_rules(*shape)

check_inflected_language()
check_conversions()
