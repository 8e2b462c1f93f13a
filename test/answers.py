#!/usr/bin/env python3
"""Checks that the built program prints what the untuned one did, for each job in bench/loads.py.

These books are too large for the plain version in src/plain.tests. If the wording or the choice of
ways is changed on purpose, replace the checksums with those that this prints.
"""
import os
import subprocess
import sys
import zlib
from pathlib import Path

sys.dont_write_bytecode = True
sys.path.append(str(Path(__file__).resolve().parent.parent / "bench"))
import loads

CHECKSUMS = {
    "repertoire, quickest": 0x461e294b,
    "repertoire, 64 beats": 0xd22c3885,
    "repertoire, live": 0x86bde5b7,
    "graduates, quickest": 0xab4504a5,
    "graduates, 64 beats": 0x1ecb9b5e,
    "graduates, live": 0x0d857bce,
    "beginners, quickest": 0xafa7607d,
    "beginners, 1024 beats": 0xeae24fa0,
    "graduates, 1024 beats": 0x47575982,
    "graduates, 10000 ways": 0x5d285948,
    "repertoire, 1024 beats": 0x4fed85a9,
    "repertoire, every detour": 0x6987e9ba,
    "figures of up to 255 beats": 0xa8f8d2ad,
    "the same, every detour": 0x4be06cab,
}

program, has_failed = os.environ["PROGRAM"], False
for job in loads.all_jobs(Path.cwd(), program):
    with open(job.typed) as typed:
        checksum = zlib.crc32(subprocess.check_output([program, *job.arguments], stdin=typed))
    if checksum != CHECKSUMS.get(job.name):
        print(f'    "{job.name}": {checksum:#010x},')
        has_failed = True
sys.exit("these jobs' answers have changed" if has_failed else 0)
