#!/usr/bin/env python3
"""Checks that the built program answers awkward questions about large books without a long wait.

The limit is on processor time, and is a multiple of what a whole distance table takes, so it suits
any machine and any build.
"""
import multiprocessing
import sys
from collections import namedtuple

sys.dont_write_bytecode = True
from large_books import SCRAMBLED, Book, describe, run

# Each is about a scrambled set in that book. It may take as long as that many whole `tables`.
Question = namedtuple("Question", "book options exit_code tables", defaults=[0, 8])

WHOLE_TABLE = Question(Book(3, range(1, 256), 40), "--ways 1000")

QUESTIONS = [
    # Twenty figures are too few for this phrase, and twenty-one are too many.
    Question(Book(0, [31, 32], 40), "--beats 645", exit_code=1),

    # Only the rare figures of 3 beats can make this one come out, and it takes seven of them.
    Question(Book(2, [8] * 250 + [3], 40), "--beats 133"),

    # Few sums of these figures' beats are near the phrase, or none is.
    *(
        Question(Book(seed, lengths, 40), f"--beats {beats}", exit_code)
        for lengths, beats, exit_code in [
            ([8] * 250 + [3], 207, 0),
            ([63, 64], 1012, 0),
            ([63, 64], 920, 1),
            ([247, 248], 1024, 1),
            ([254, 255], 15797, 2),
            ([15, 16], 193, 1),
            ([31, 32], 900, 0),
        ]
        for seed in range(3)
    ),

    # The search for every detour meets the table at very many points, most of them on ways too long
    # to use yet. These take a third of a table, and over two if the meetings are searched afresh
    # for each one that's used.
    *(Question(Book(seed, range(100, 256), 1), "--ways 1000", tables=1) for seed in [0, 1, 3]),

    # One of each other kind of book in slow/detours.py.
    Question(Book(0, [8, 16], 2), "--ways 1000"),
    Question(Book(0, [1, 100, 255], 2), "--ways 1000"),
    Question(Book(0, range(1, 256), 6), "--ways 1000"),
]


def ask(question, seconds):
    """Returns what went wrong, if anything did, and how long it took."""
    options = ["--at", SCRAMBLED, *question.options.split()]
    result, asked = run(question.book, options, seconds), describe(question.book, options)
    if result.exit_code is None:
        return f"{asked} was stopped after {seconds:.1f} s", result.seconds
    if result.exit_code != question.exit_code:
        return f"{asked} exited with {result.exit_code}", result.seconds
    return None, result.seconds


def check(questions):
    failure, seconds = ask(WHOLE_TABLE, 60)
    with multiprocessing.Pool(4) as pool:
        outcomes = pool.starmap(ask, [(asked, asked.tables * seconds) for asked in questions])
    failures = [failure, *(problem for problem, _ in outcomes)]
    sys.exit("\n".join(filter(None, failures)) or 0)


if __name__ == "__main__":
    check(QUESTIONS)
