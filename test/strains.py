#!/usr/bin/env python3
"""Checks that the built program answers at once about the example book, whatever the strain.

The limit is on processor time, and is a multiple of what a scrambled set takes without a strain, so
it suits any machine and any build.
"""
import os
import resource
import subprocess
import sys
from pathlib import Path

EXAMPLES = Path(__file__).resolve().parent.parent / "examples"
SCRAMBLED = ["--at", "F2> L4< L3> F1< / L1> F4< F3> L2<"]

# The figures' beats are all even, so with an even strain and an odd count, every length is tried.
QUESTIONS = [
    ("graduates", SCRAMBLED),
    ("graduates", [*SCRAMBLED, "--count", "51"]),
    ("graduates", [*SCRAMBLED, "--beats", "1023"]),
    ("graduates", [*SCRAMBLED, "--first", "dosado", "--count", "51"]),
    ("beginners", SCRAMBLED),
    ("beginners", ["--after", "heads lead right", "--count", "1"]),
    ("beginners", ["--beats", "960", "--ways", "100"]),
]


def seconds_used():
    usage = resource.getrusage(resource.RUSAGE_CHILDREN)
    return usage.ru_utime + usage.ru_stime


def seconds_for(taught, options):
    files, before = [EXAMPLES / "squares.book", EXAMPLES / f"{taught}.class"], seconds_used()
    code = subprocess.call([os.environ["PROGRAM"], *files, *options], stdout=subprocess.DEVNULL)
    assert code in (0, 1), (taught, options, code)
    return seconds_used() - before


limit = 25 * sum(seconds_for("graduates", SCRAMBLED) for _ in range(5)) / 5
for strain in [1, 3, 4, 10, 16, 63, 64]:
    for taught, options in QUESTIONS:
        seconds = seconds_for(taught, [*options, "--strain", str(strain)])
        if seconds > limit:
            sys.exit(f"{taught}, strain {strain}, {options}: {seconds:.2f} s is over {limit:.2f}")
