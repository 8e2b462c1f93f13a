#!/usr/bin/env python3
"""Checks that a phrase costs the built program about what it does with a strain of 1, or less.

Every way fits that strain, so the answer has to be the same too. The limits are on processor time
and memory, and come from the runs with the strain, so they suit any machine and any build.
"""
import multiprocessing
import os
import random
import signal
import subprocess
import sys
from collections import namedtuple
from pathlib import Path

sys.dont_write_bytecode = True
sys.path.append(str(Path(__file__).resolve().parent.parent / "bench"))
import loads

# Each is about a book of 250 figures that take those lengths. An option SCRAMBLED stands for a
# picture of a scrambled set.
Question = namedtuple("Question", "kind seed lengths formation_count options")

Run = namedtuple("Run", "answer seconds kilobytes")

LARGEST = Question(loads.Swaps, 0, [15, 16], 40, ["--beats", "943"])



def drawn_questions(rng):
    """Most are on few formations, which keeps them quick to answer with the strain."""
    for kind in [loads.Swaps, loads.Swaps, loads.Swaps, random.Random]:
        for lengths in [[15, 16], [7, 8], [17, 19], [8] * 250 + [3], range(2, 17)]:
            beats = rng.choice([rng.randint(1, 64), rng.randint(64, 256), rng.randint(256, 1024)])
            start = rng.choice([[], ["--at", "SCRAMBLED"]])
            book = (kind, rng.randrange(100), lengths, rng.choice([2, 6, 10]))
            yield Question(*book, ["--beats", str(beats), *start])


QUESTIONS = [
    LARGEST,
    LARGEST._replace(options=["--beats", "256"]),
    LARGEST._replace(options=["--beats", "193", "--at", "SCRAMBLED"]),
    LARGEST._replace(options=["--beats", "256", "--first", "call 77"]),

    # This is refused at once, and the work is in finding what the quickest takes.
    LARGEST._replace(formation_count=6, options=["--beats", "33", "--at", "SCRAMBLED"]),
    *drawn_questions(random.Random(1)),
]


def run(question, more_options, seconds):
    kind, seed, lengths, formation_count, options = question
    stem = Path(f"large{os.getpid()}")
    files, scrambled = loads.write_repertoire(stem, kind(seed), lengths, formation_count)
    options = [scrambled if option == "SCRAMBLED" else option for option in options]
    process = subprocess.Popen(
        [os.environ["PROGRAM"], *files, *options, *more_options],
        stdout=subprocess.PIPE,
        preexec_fn=lambda: signal.setitimer(signal.ITIMER_PROF, seconds),
    )
    text = process.stdout.read().replace(b", count 0", b"")
    _, status, usage = os.wait4(process.pid, 0)
    process.returncode = os.waitstatus_to_exitcode(status)
    assert process.returncode in (0, 1, -signal.SIGPROF), (question, process.returncode)
    return Run((process.returncode, text), usage.ru_utime + usage.ru_stime, usage.ru_maxrss)


def ask(question, spare_seconds):
    """Returns what went wrong, if anything did."""
    in_time = run(question, ["--strain", "1"], 120)
    limit = 2 * in_time.seconds + spare_seconds
    free = run(question, [], limit)
    if free.answer[0] < 0:
        return f"{question} was stopped after {limit:.1f} s"
    if free.answer != in_time.answer:
        return f"{question} has another answer with the strain"
    if free.kilobytes > 1.25 * in_time.kilobytes + 10_000:
        return f"{question} took {free.kilobytes} kB, and {in_time.kilobytes} with the strain"


if __name__ == "__main__":
    # The walk is tried before the timetable, which counts for more where that's small.
    spare_seconds = run(LARGEST, ["--strain", "1"], 120).seconds / 3
    with multiprocessing.Pool(2) as pool:
        failures = pool.starmap(ask, [(question, spare_seconds) for question in QUESTIONS])
    sys.exit("\n".join(filter(None, failures)) or 0)
