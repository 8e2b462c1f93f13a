"""Runs the built program on a large book, under a limit on its processor time."""
import os
import random
import signal
import subprocess
import sys
from collections import namedtuple
from pathlib import Path

sys.path.append(str(Path(__file__).resolve().parent.parent / "bench"))
from loads import Swaps, write_repertoire

# A book has 250 figures that take those lengths. They're random, unless its kind is Swaps.
Book = namedtuple("Book", "seed lengths formation_count kind", defaults=[random.Random])

# The exit code is None if the program was stopped at its limit.
Run = namedtuple("Run", "exit_code output seconds kilobytes")

# This option stands for a picture of a scrambled set, in one of the book's formations.
SCRAMBLED = "SCRAMBLED"


def describe(book, options):
    figures = f"{book.kind.__name__} of {min(book.lengths)} to {max(book.lengths)} beats"
    return f"{' '.join(options)} (seed {book.seed}, {figures}, formations: {book.formation_count})"


def run(book, options, seconds):
    stem, rng = Path(f"large{os.getpid()}"), book.kind(book.seed)
    files, picture = write_repertoire(stem, rng, book.lengths, book.formation_count)
    options = [picture if option == SCRAMBLED else option for option in options]
    process = subprocess.Popen(
        [os.environ["PROGRAM"], *files, *options],
        stdout=subprocess.PIPE,
        preexec_fn=lambda: signal.setitimer(signal.ITIMER_PROF, seconds),
    )
    output = process.stdout.read()
    _, status, usage = os.wait4(process.pid, 0)
    process.returncode = os.waitstatus_to_exitcode(status)
    exit_code = None if process.returncode == -signal.SIGPROF else process.returncode
    return Run(exit_code, output, usage.ru_utime + usage.ru_stime, usage.ru_maxrss)
