#!/usr/bin/env python3
"""Checks that every input counts in full if it's a pipe, or else that the run is refused. It tries
each pair of a command's inputs, and takes the lists from --help so that a new one is tried too."""
import itertools
import os
import pathlib
import re
import subprocess

FILES = {
    "RULES": "SET UTF-8\nKEEPCASE K\nNOSUGGEST !\nFORBIDDENWORD F\nSFX S Y 1\nSFX S 0 s .\n",
    "DICTIONARY": "2\ncache/S\nnpm/K\n",
    "first": "npm\n",
    "second": "caches\n",
}


def run(arguments, **options):
    """Returns the exit code, both outputs and what's then in the file at --out."""
    saved = pathlib.Path("out.dic")
    saved.write_text("0\n")
    done = subprocess.run([os.environ["PROGRAM"], *arguments], capture_output=True, text=True,
                          timeout=30, **options)
    return done.returncode, done.stdout, done.stderr, saved.read_text()


def pipe_of(file):
    reader, writer = os.pipe()
    os.write(writer, FILES[file].encode())
    os.close(writer)
    return reader


def check_refused(arguments, name, **options):
    code, printed, message, saved = run(arguments, **options)
    assert (code, printed, saved) == (2, "", "0\n"), f"{arguments} exited with {code}: {message}"
    assert name in message and "a pipe can be read only once" in message, f"{arguments}: {message}"


def check_pair(command, one, other):
    """`one` and `other` are two of the files in the command."""
    def naming(*names):
        return [dict(zip((one, other), names)).get(argument, argument) for argument in command]

    pipes = pipe_of(one), pipe_of(other)
    assert run(naming(*(f"/dev/fd/{pipe}" for pipe in pipes)), pass_fds=pipes) == run(command), command
    for pipe in pipes:
        os.close(pipe)

    for name in "/dev/stdin", "/dev/fd/0":
        check_refused(naming("/dev/stdin", name), name, input=FILES[one])

    # Nothing writes to this pipe, so the run would hang if it were opened.
    for name in "fifo", "soft", "hard":
        check_refused(naming("fifo", name), name)

    # Neither a file on standard input nor a device is a pipe.
    with open(one) as file:
        code, printed, _, saved = run(naming("/dev/stdin", "/dev/stdin"), stdin=file)
    expected = run(naming(one, one))
    assert (code, printed, saved) == (expected[0], expected[1], expected[3]), command
    assert "pipe" not in run(naming("/dev/null", "/dev/null"))[2], command


def check_both_marks():
    """One file can give its words two marks, and two pipes can give one each, but one pipe can't."""
    def marking(keepcase, nosuggest):
        return ["pack", "RULES", "--keepcase", keepcase, "--nosuggest", nosuggest]

    assert run(marking("first", "first"))[:2] == (0, "1\nnpm/K!\n")
    pipe = pipe_of("first")
    piped = run(marking(f"/dev/fd/{pipe}", "/dev/stdin"), pass_fds=[pipe], input=FILES["second"])
    os.close(pipe)
    assert piped[:2] == (0, "2\ncaches/!\nnpm/K\n")
    for name in "/dev/stdin", "/dev/fd/0":
        check_refused(marking("/dev/stdin", name), name, input=FILES["first"])


for name, text in FILES.items():
    pathlib.Path(name).write_text(text)
os.mkfifo("fifo")
os.symlink("fifo", "soft")
os.link("fifo", "hard")

lists = re.findall(r"(--[a-z-]+) LIST", run(["pack", "--help"])[1])
assert len(lists) >= 7
for out in [], ["--out", "out.dic", "--replace"]:
    pack = ["pack", "RULES", "DICTIONARY", *out]
    for first, second in itertools.combinations_with_replacement(lists, 2):
        check_pair([*pack, first, "first", second, "second"], "first", "second")
    for operand, option in itertools.product(["RULES", "DICTIONARY"], lists):
        check_pair([*pack, option, "first"], operand, "first")
    check_pair(pack, "RULES", "DICTIONARY")

check_pair(["expand", "RULES", "DICTIONARY"], "RULES", "DICTIONARY")
check_pair(["explain", "RULES", "DICTIONARY", "npm"], "RULES", "DICTIONARY")
check_both_marks()
