#!/usr/bin/env python3
"""Checks that a phrase costs the built program about what it does with a strain of 1, or less.

Every way fits that strain, so the answer has to be the same too. The limits are on processor time
and memory, and come from the runs with the strain, so they suit any machine and any build.
"""
import multiprocessing
import os
import signal
import subprocess
import sys
from collections import namedtuple
from pathlib import Path

sys.dont_write_bytecode = True
sys.path.append(str(Path(__file__).resolve().parent.parent / "bench"))
import loads

# Each is about a book of 250 figures that take those lengths.
Question = namedtuple("Question", "kind seed lengths formation_count options")

Run = namedtuple("Run", "answer seconds kilobytes")

LARGEST = Question(loads.Swaps, 0, [15, 16], 40, ["--beats", "943"])

QUESTIONS = [LARGEST, LARGEST._replace(options=["--beats", "256"])]


def run(question, more_options, seconds):
    kind, seed, lengths, formation_count, options = question
    stem = Path(f"large{os.getpid()}")
    files, _ = loads.write_repertoire(stem, kind(seed), lengths, formation_count)
    process = subprocess.Popen(
        [os.environ["PROGRAM"], *files, *options, *more_options],
        stdout=subprocess.PIPE,
        preexec_fn=lambda: signal.setitimer(signal.ITIMER_PROF, seconds),
    )
    text = process.stdout.read().replace(b", count 0", b"")
    _, status, usage = os.wait4(process.pid, 0)
    process.returncode = os.waitstatus_to_exitcode(status)
    assert process.returncode in (0, 1, -signal.SIGPROF), (question, process.returncode)
    return Run((process.returncode, text), usage.ru_utime + usage.ru_stime, usage.ru_maxrss)


def ask(question, spare_seconds):
    """Returns what went wrong, if anything did."""
    in_time = run(question, ["--strain", "1"], 120)
    limit = 2 * in_time.seconds + spare_seconds
    free = run(question, [], limit)
    if free.answer[0] < 0:
        return f"{question} was stopped after {limit:.1f} s"
    if free.answer != in_time.answer:
        return f"{question} has another answer with the strain"
    if free.kilobytes > 1.25 * in_time.kilobytes + 10_000:
        return f"{question} took {free.kilobytes} kB, and {in_time.kilobytes} with the strain"


if __name__ == "__main__":
    # The walk is tried before the timetable, which counts for more where that's small.
    spare_seconds = run(LARGEST, ["--strain", "1"], 120).seconds / 3
    with multiprocessing.Pool(2) as pool:
        failures = pool.starmap(ask, [(question, spare_seconds) for question in QUESTIONS])
    sys.exit("\n".join(filter(None, failures)) or 0)
