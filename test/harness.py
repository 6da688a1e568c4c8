"""What the scripts share for running the built program and timing it. The times are CPU times, so a
busy machine makes no difference."""
import collections
import os
import random
import resource
import subprocess

LATIN = "abcdefghiklmnoprstuvyz"
CYRILLIC = "абвгдежзиклмнопрстуя"

Run = collections.namedtuple("Run", "stdout stderr seconds")


def letters(count, alphabet=LATIN):
    return "".join(random.choices(alphabet, k=count))


def read(path):
    with open(path, encoding="utf-8") as file:
        return file.read().splitlines()


def write(path, lines):
    with open(path, "w", encoding="utf-8") as file:
        file.writelines(line + "\n" for line in lines)


def cpu_time():
    usage = resource.getrusage(resource.RUSAGE_CHILDREN)
    return usage.ru_utime + usage.ru_stime


def run(command, *arguments, limit=None):
    """Runs a command with the rules in rules.aff. It has to succeed, within `limit` seconds if
    that's given."""
    def set_limit():
        resource.setrlimit(resource.RLIMIT_CPU, (int(limit) + 1,) * 2)

    start = cpu_time()
    done = subprocess.run([os.environ["PROGRAM"], command, "rules.aff", *arguments],
                          capture_output=True, preexec_fn=limit and set_limit)
    seconds = cpu_time() - start
    print(f"  {command} took {seconds:.2f} s", flush=True)
    assert limit is None or seconds < limit, f"it took over {limit:.1f} s"
    assert done.returncode == 0, done.stderr.decode()
    return Run(done.stdout.decode(), done.stderr.decode(), seconds)


def run_on(rules, stems, command, *options):
    """Writes these rules, which have numbers for flags, and a dictionary of these stems, and runs a
    command on them."""
    write("rules.aff", ["SET UTF-8", "FLAG num", *rules])
    write("stems.dic", [str(len(stems)), *stems])
    return run(command, "stems.dic", *options)


def check_as_quick(hard, easy, what):
    """The hard run may take only a few times as long as the easy one."""
    assert hard.seconds < 5 * easy.seconds + 0.5, \
        f"{what}: {hard.seconds:.1f} s, and not {easy.seconds:.1f} s"
