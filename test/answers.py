#!/usr/bin/env python3
"""Checks that the built program prints what it did before, for each job in bench/loads.py.

These books are too large for the plain version in src/plain.tests. If the wording or the choice of
ways is changed on purpose, replace the checksums with those that this prints.
"""
import os
import subprocess
import sys
import zlib
from pathlib import Path

sys.dont_write_bytecode = True
sys.path.append(str(Path(__file__).resolve().parent.parent / "bench"))
import loads

CHECKSUMS = {
    "repertoire, quickest": 0x662a6828,
    "repertoire, 64 beats": 0xeb10e6f6,
    "repertoire, live": 0x0e86ab07,
    "graduates, quickest": 0x0a9e29d6,
    "graduates, 64 beats": 0x010c0488,
    "graduates, live": 0x34f7bd49,
    "beginners, quickest": 0xafa7607d,
    "beginners, 1024 beats": 0x5750a075,
    "graduates, 1024 beats": 0xd46fc2ca,
    "graduates, 10000 ways": 0xab40fe3c,
    "repertoire, 1024 beats": 0xdb22d133,
    "repertoire, every detour": 0x492e9eda,
    "figures of up to 255 beats": 0x5f4ab724,
    "the same, every detour": 0x0b8bf90a,
}

program, has_failed = os.environ["PROGRAM"], False
for job in loads.all_jobs(Path.cwd(), program):
    with open(job.typed) as typed:
        checksum = zlib.crc32(subprocess.check_output([program, *job.arguments], stdin=typed))
    if checksum != CHECKSUMS.get(job.name):
        print(f'    "{job.name}": {checksum:#010x},')
        has_failed = True
sys.exit("these jobs' answers have changed" if has_failed else 0)
