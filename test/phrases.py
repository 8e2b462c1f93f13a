#!/usr/bin/env python3
"""Checks that a phrase costs the built program about what it does with a strain of 1, or less.

Every way fits that strain, so the answer has to be the same too. The limits are on processor time
and memory, and come from the runs with the strain, so they suit any machine and any build.
"""
import multiprocessing
import random
import sys

sys.dont_write_bytecode = True
from large_books import SCRAMBLED, Book, Swaps, describe, run

LARGEST = Book(0, [15, 16], 40, Swaps)
HARDEST_PHRASE = ["--beats", "943"]


def drawn_questions(rng):
    """Most are on few formations, which keeps them quick to answer with the strain."""
    for kind in [Swaps, Swaps, Swaps, random.Random]:
        for lengths in [[15, 16], [7, 8], [17, 19], [8] * 250 + [3], range(2, 17)]:
            beats = rng.choice([rng.randint(1, 64), rng.randint(64, 256), rng.randint(256, 1024)])
            start = rng.choice([[], ["--at", SCRAMBLED]])
            book = Book(rng.randrange(100), lengths, rng.choice([2, 6, 10]), kind)
            yield book, ["--beats", str(beats), *start]


# Each is a book and some options.
QUESTIONS = [
    (LARGEST, HARDEST_PHRASE),
    (LARGEST, ["--beats", "256"]),
    (LARGEST, ["--beats", "193", "--at", SCRAMBLED]),
    (LARGEST, ["--beats", "256", "--first", "call 77"]),

    # This is refused at once, and the work is in finding what the quickest takes.
    (LARGEST._replace(formation_count=6), ["--beats", "33", "--at", SCRAMBLED]),
    *drawn_questions(random.Random(1)),
]


def run_in_time(book, options):
    result = run(book, [*options, "--strain", "1"], 120)
    assert result.exit_code in (0, 1), (describe(book, options), result.exit_code)
    return result._replace(output=result.output.replace(b", count 0", b""))


def ask(book, options, spare_seconds):
    """Returns what went wrong, if anything did."""
    in_time = run_in_time(book, options)
    limit = 2 * in_time.seconds + spare_seconds
    free, question = run(book, options, limit), describe(book, options)
    if free.exit_code is None:
        return f"{question} was stopped after {limit:.1f} s"
    if (free.exit_code, free.output) != (in_time.exit_code, in_time.output):
        return f"{question} has another answer with the strain"
    if free.kilobytes > 1.25 * in_time.kilobytes + 10_000:
        return f"{question} took {free.kilobytes} kB, and {in_time.kilobytes} with the strain"


if __name__ == "__main__":
    # The walk is tried before the timetable, which counts for more where that's small.
    spare_seconds = run_in_time(LARGEST, HARDEST_PHRASE).seconds / 3
    with multiprocessing.Pool(2) as pool:
        failures = pool.starmap(ask, [(*question, spare_seconds) for question in QUESTIONS])
    sys.exit("\n".join(filter(None, failures)) or 0)
