#!/usr/bin/env python3
"""Checks that the built program finds every detour in large books without a long wait.

The gate runs only a few of these, from test/waits.py. Run this in an empty folder, with the
program's whole path in PROGRAM.
"""
import sys
from pathlib import Path

sys.dont_write_bytecode = True
sys.path.append(str(Path(__file__).resolve().parent.parent / "test"))
from large_books import Book
from waits import Question, check

QUESTIONS = [
    # The search meets the table at very many points, most of them on ways too long to use yet.
    Question(Book(3, range(100, 256), 1), "--ways 1000"),
    *(
        Question(Book(seed, lengths, formation_count), "--ways 1000")
        for formation_count in [1, 2, 6]
        for lengths in [[8, 16], [1, 100, 255], range(1, 256), range(100, 256)]
        for seed in range(2)
    ),
]

if __name__ == "__main__":
    check(QUESTIONS)
