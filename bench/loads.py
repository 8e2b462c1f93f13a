#!/usr/bin/env python3
"""Times builds of call-home on a teacher's whole repertoire, and checks that they print the same.

    bench/loads.py FOLDER PROGRAM...

The books, classes and sessions are written to FOLDER, and are the same each time.
"""
import random
import statistics
import subprocess
import sys
import time
from collections import namedtuple
from pathlib import Path

EXAMPLES = Path(__file__).resolve().parent.parent / "examples"
DANCERS = ["L1", "F1", "L2", "F2", "L3", "F3", "L4", "F4"]
LETTERS = "abcdefgh"

Job = namedtuple("Job", "name arguments typed", defaults=["/dev/null"])


class Swaps(random.Random):
    """Makes `write_repertoire` write figures that each swap two dancers, and so mix them slowly."""

    def sample(self, items, k):
        if (items, k) != (LETTERS, 8):
            return super().sample(items, k)
        i = self.randrange(7)
        return list(items[:i] + items[i + 1] + items[i] + items[i + 2:])


def any_formation(rng):
    """A formation maps eight of the places in a four by four grid to arrows."""
    return {place: rng.choice("^>v<") for place in sorted(rng.sample(range(16), 8))}


def turned(formation, times):
    for _ in range(times):
        formation = {4 * (place % 4) + 3 - place // 4: ">v<^"["^>v<".index(arrow)]
                     for place, arrow in formation.items()}
    return formation


def draw(formation, labels):
    cells = {place: label + formation[place] for place, label in zip(formation, labels)}
    return [" ".join(cells.get(4 * row + column, ".") for column in range(4)) for row in range(4)]


def write_repertoire(stem, rng, lengths, formation_count=40):
    """Returns the arguments for a book and its class, and a picture of a scrambled set."""
    formations = [any_formation(rng) for _ in range(formation_count)]
    names = [f"call {number}" for number in range(250)]
    lines = []
    for number, formation in enumerate(formations):
        lines += [f"formation shape {number}", *draw(formation, [""] * 8)]
    lines += ["home", *draw(formations[0], DANCERS)]
    for name in names:
        hands = rng.choice(["none", "none", "left", "right", "left right", "right left"])
        lines += ["", f"figure {name}", f"  beats {rng.choice(lengths)}", f"  hands {hands}"]
        for start in rng.sample(range(formation_count), min(rng.randint(1, 4), formation_count)):
            condition = ""
            if rng.random() < 0.2:
                group = rng.choice(["leaders", "followers", "heads", "sides", "L1"])
                spots = rng.sample(LETTERS, 1 if group == "L1" else rng.randint(1, 2))
                condition = f", {group} {' '.join(spots)}"
            before = draw(formations[start], LETTERS)
            after = draw(turned(rng.choice(formations), rng.randrange(4)), rng.sample(LETTERS, 8))
            lines.append(f"  from shape {start}{condition}")
            lines += [f"    {left:11}  |  {right}" for left, right in zip(before, after)]
    files = [stem.with_suffix(".book"), stem.with_suffix(".class")]
    for file, content in zip(files, [lines, names]):
        file.write_text("\n".join(content) + "\n")
    return files, " / ".join(draw(rng.choice(formations), rng.sample(DANCERS, 8)))


def write_session(file, rng, program, arguments):
    """Writes 500 lines, of which a third are phrases. The program says which calls are possible."""
    lines = arguments[1].read_text().splitlines()
    names = [line for line in lines if line and not line.startswith("#")]
    pipes = {"stdin": subprocess.PIPE, "stdout": subprocess.PIPE, "bufsize": 0}
    with subprocess.Popen([program, *arguments], **pipes) as live:
        def reply():
            text = b""
            while not text.endswith(b"\n> "):
                text += live.stdout.read(65536) or sys.exit("the session ended early")
            return text

        def possible_call():
            for name in rng.sample(names, len(names)):
                live.stdin.write(f"{name}\n".encode())
                if b"Not done" not in reply():
                    return name
            sys.exit("no figure can be called")

        reply()
        file.write_text("".join(
            f":beats {rng.randint(16, 128)}\n" if rng.random() < 1 / 3 else f"{possible_call()}\n"
            for _ in range(500)
        ))


def three_jobs(name, files, scrambled, folder, program):
    live, typed = [*files, "--live"], folder / f"{name}.session"
    write_session(typed, random.Random(2), program, live)
    return [
        Job(f"{name}, quickest", [*files, "--at", scrambled]),
        Job(f"{name}, 64 beats", [*files, "--beats", "64"]),
        Job(f"{name}, live", live, typed),
    ]


def all_jobs(folder, program):
    repertoire, scrambled = write_repertoire(folder / "repertoire", random.Random(1), range(2, 17))
    slow, slow_scrambled = write_repertoire(folder / "slow", random.Random(3), range(1, 256))
    graduates = [EXAMPLES / "squares.book", EXAMPLES / "graduates.class"]
    beginners = [EXAMPLES / "squares.book", EXAMPLES / "beginners.class"]
    return [
        *three_jobs("repertoire", repertoire, scrambled, folder, program),
        *three_jobs("graduates", graduates, "F2> L4< L3> F1< / L1> F4< F3> L2<", folder, program),
        Job("beginners, quickest", [*beginners, "--after", "heads lead right"]),
        Job("beginners, 1024 beats", [*beginners, "--beats", "1024"]),
        Job("graduates, 1024 beats", [*graduates, "--beats", "1024"]),
        Job("graduates, 10000 ways", [*graduates, "--beats", "64", "--ways", "10000"]),
        Job("repertoire, 1024 beats", [*repertoire, "--beats", "1024"]),
        Job("repertoire, every detour", [*repertoire, "--at", scrambled, "--ways", "1000"]),
        Job("figures of up to 255 beats", [*slow, "--at", slow_scrambled]),
        Job("the same, every detour", [*slow, "--at", slow_scrambled, "--ways", "1000"]),
    ]


def measure(program, job):
    """Runs the job for a second. Returns the median time in seconds, and what a user would see."""
    times = []
    while sum(times) < 1:
        with open(job.typed) as typed:
            start = time.perf_counter()
            result = subprocess.run([program, *job.arguments], stdin=typed, capture_output=True)
            times.append(time.perf_counter() - start)
    return statistics.median(times), (result.returncode, result.stdout, result.stderr)


def main(folder, *programs):
    Path(folder).mkdir(parents=True, exist_ok=True)
    for job in all_jobs(Path(folder), programs[-1]):
        times, results = zip(*(measure(program, job) for program in programs))
        print(f"{job.name:28}", *(f"{1000 * seconds:9.2f} ms" for seconds in times), flush=True)
        if len(set(results)) > 1:
            sys.exit("the programs disagree")


if __name__ == "__main__":
    main(*sys.argv[1:])
