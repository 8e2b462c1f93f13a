#!/usr/bin/env python3
"""Dances what the built program prints, from scrambled starts, on a floor of coordinates.

This reads the example book for itself, and turns the floor where the program turns the figures. So
it checks the reader, the turning and the printing, which the referee has to take on trust.
"""
import functools
import heapq
import os
import random
import re
import subprocess
from collections import namedtuple
from pathlib import Path

EXAMPLES = Path(__file__).resolve().parent.parent / "examples"
ARROWS = "^>v<"
GROUPS = {"leaders": "L.", "followers": "F.", "heads": ".[13]", "sides": ".[24]"}

Figure = namedtuple("Figure", "beats hands moves")


def tidy(cells):
    """A floor is a sorted tuple of (row, column, arrow, label), from row 0 and column 0."""
    top, left = min(cell[0] for cell in cells), min(cell[1] for cell in cells)
    return tuple(sorted((row - top, column - left, *rest) for row, column, *rest in cells))


def read_floor(rows):
    return tidy([
        (row, column, cell[-1], cell[:-1])
        for row, line in enumerate(rows)
        for column, cell in enumerate(line.split())
        if cell != "."
    ])


def write_floor(floor):
    cells = {(row, column): label + arrow for row, column, arrow, label in floor}
    return " / ".join(" ".join(cells.get((r, c), ".") for c in range(4)) for r in range(4))


@functools.cache
def turn_left(floor, times):
    for _ in range(times):
        floor = tidy([(-c, r, ARROWS[ARROWS.index(a) - 1], label) for r, c, a, label in floor])
    return floor


def read_book():
    text = re.sub("#.*", "", (EXAMPLES / "squares.book").read_text())
    shapes, figures = [], {}
    for paragraph in text.split("\n\n"):
        heading, *lines = paragraph.strip().split("\n")
        if heading.startswith("formation"):
            shapes.append(read_floor(lines))
        elif heading == "home":
            home = read_floor(lines)
        elif heading:
            moves = []
            for move in "\n".join(lines[2:]).split("from ")[1:]:
                first, *rows = move.strip().split("\n")
                before, after = (read_floor([row.split("|")[i] for row in rows]) for i in (0, 1))
                moves.append(([part.split() for part in first.split(",")[1:]], before, after))
            hands = [hand for hand in lines[1].split()[1:] if hand != "none"]
            beats = int(lines[0].split()[1])
            figures[heading.removeprefix("figure ")] = Figure(beats, hands, moves)
    return shapes, home, figures


def read_class(name):
    text = re.sub("#.*", "", (EXAMPLES / f"{name}.class").read_text())
    return [line for line in text.split("\n") if line]


SHAPES, HOME, FIGURES = read_book()
BEGINNERS = read_class("beginners")


def dance(figure, floor, hand):
    """Returns the new floor and the last hand, or None if that breaks a rule."""
    for given in figure.hands:
        if given == hand:
            return None
        hand = given
    if not figure.hands:
        hand = ""
    for turns in range(4):
        turned = turn_left(floor, turns)
        for conditions, before, after in figure.moves:
            if [cell[:3] for cell in before] != [cell[:3] for cell in turned]:
                continue
            who = {drawn[3]: real[3] for drawn, real in zip(before, turned)}
            if all(re.fullmatch(GROUPS.get(group, group), who[label])
                   for group, *labels in conditions for label in labels):
                ended = tidy([(*cell[:3], who[cell[3]]) for cell in after])
                return turn_left(ended, 4 - turns), hand
    return None


def fewest_beats(taught, floor, hand):
    queue, seen = [(0, floor, hand)], set()
    while queue:
        beats, floor, hand = heapq.heappop(queue)
        if floor == HOME:
            return beats
        if (floor, hand) not in seen:
            seen.add((floor, hand))
            for name in taught:
                if after := dance(FIGURES[name], floor, hand):
                    heapq.heappush(queue, (beats + FIGURES[name].beats, *after))
    return None


def is_in_time(strain, count, beats):
    strains = {beat // strain for beat in range(count, count + beats)}
    return len(strains) == 1 or len(strains) * strain == beats


def fewest_in_time(taught, floor, hand, strain, count):
    queue, seen = [(0, floor, hand)], set()
    while queue:
        beats, floor, hand = heapq.heappop(queue)
        phase = (count + beats) % strain
        if floor == HOME and phase == 0:
            return beats
        if (floor, hand, phase) not in seen:
            seen.add((floor, hand, phase))
            for figure in (FIGURES[name] for name in taught):
                if is_in_time(strain, phase, figure.beats) and (after := dance(figure, floor, hand)):
                    heapq.heappush(queue, (beats + figure.beats, *after))
    return None


def checked_ways(taught, start, start_hand, *options, strain=None, start_count=0, first=None):
    """Runs the program, dances each way that it prints, and returns their beats."""
    Path("class").write_text("\n".join(taught))
    command = [os.environ["PROGRAM"], EXAMPLES / "squares.book", "class", "--pictures", *options]
    command += ["--at", write_floor(start)] + (["--last-hand", start_hand] if start_hand else [])
    command += ["--strain", str(strain), "--count", str(start_count)] if strain else []
    command += ["--first", first] if first else []
    result = subprocess.run(command, capture_output=True, text=True)
    totals = []
    for way in result.stdout.split("\nWay ")[1:]:
        heading, *lines = way.strip().split("\n")
        floor, hand, count = start, start_hand, start_count
        for step in re.split(r"\n(?= +\d+-\d+ )", "\n".join(lines)):
            line, *picture = step.split("\n")
            counts, name = re.split("  +", line.strip())[:2]
            after = dance(FIGURES[name], floor, hand)
            assert name in taught and after, (command, way, name)
            assert count > start_count or first in (None, name), (command, way, name)
            floor, hand = after
            assert counts == f"{count + 1}-{count + FIGURES[name].beats}", (command, way, name)
            assert read_floor(picture) == floor, (command, way, name)
            assert is_in_time(strain or 1, count, FIGURES[name].beats), (command, way, name)
            count += FIGURES[name].beats
        assert floor == HOME and count % (strain or 1) == 0, (command, way)
        assert heading.endswith(f"in {count - start_count} beats"), (command, way)
        totals.append(count - start_count)
    assert result.returncode == (0 if totals else 1), (command, result)
    return totals


def wander(rng, names, chance_of_more, may_end_at_home=False):
    """Dances some of these figures from home, and returns the floor, the hand and the count."""
    floor, hand, count = HOME, "", 0
    while (floor == HOME and not may_end_at_home) or rng.random() < chance_of_more:
        figure = FIGURES[rng.choice([name for name in names if dance(FIGURES[name], floor, hand)])]
        (floor, hand), count = dance(figure, floor, hand), count + figure.beats
    return floor, hand, count


def check_scrambles(rng):
    """With every figure, the example book can mend any arrangement in any of its formations."""
    for shape in SHAPES:
        names = rng.sample([cell[3] for cell in HOME], 8)
        drawn = tidy([(*cell[:3], name) for cell, name in zip(shape, names)])
        start = turn_left(drawn, rng.randrange(4))
        hand = rng.choice(["", "left", "right"])
        quickest, *_ = checked_ways(FIGURES, start, hand)
        assert checked_ways(FIGURES, start, hand, "--beats", str(quickest - 2)) == []
        assert checked_ways(FIGURES, start, hand, "--beats", "256") == [256] * 3
        in_time = checked_ways(FIGURES, start, hand, strain=32, start_count=1000)
        assert in_time and in_time[0] >= quickest and len(set(in_time)) == 1


def check_classes(rng):
    """A class that knows only some figures gets the quickest way, if it has one at all."""
    symmetric = [name for name in FIGURES if not name.startswith("L1")]
    outcomes = set()
    for _ in range(12):
        start, hand, _ = wander(rng, symmetric, 0.85)
        taught = [name for name in symmetric if rng.random() < 0.7]
        totals = checked_ways(taught, start, hand)
        assert (totals[0] if totals else None) == fewest_beats(taught, start, hand), (taught, start)
        outcomes.add(bool(totals))
    assert outcomes == {False, True}


def check_music(rng):
    """With a strain, a class gets the quickest ways that fit, if it has any."""
    outcomes = set()
    for strain in [4, 6, 8, 10, 12, 16, 16, 16, 31, 32, 64]:
        start, hand, count = wander(rng, BEGINNERS, 0.7)
        totals = checked_ways(BEGINNERS, start, hand, strain=strain, start_count=count)
        fewest = fewest_in_time(BEGINNERS, start, hand, strain, count)
        assert set(totals) == {fewest} - {None}, (start, hand, strain, count)
        outcomes.add(bool(totals))
    assert outcomes == {False, True}


def check_choices(rng):
    """A chosen figure gets the quickest way that begins with it, if any does."""
    outcomes = set()
    for strain in [None, None, None, 8, 16, 16, 32]:
        start, hand, count = wander(rng, BEGINNERS, 0.7, may_end_at_home=True)
        possible = [name for name in FIGURES if dance(FIGURES[name], start, "")]
        for first in rng.sample(possible, min(len(possible), 4)) + [rng.choice(BEGINNERS)]:
            beats, after = FIGURES[first].beats, dance(FIGURES[first], start, hand)
            rest = None
            if first in BEGINNERS and after and is_in_time(strain or 1, count, beats):
                rest = fewest_in_time(BEGINNERS, *after, strain or 1, count + beats)
            music = {"strain": strain, "start_count": count} if strain else {}
            totals = checked_ways(BEGINNERS, start, hand, first=first, **music)
            assert totals[:1] == ([] if rest is None else [beats + rest]), (start, hand, first)
            outcomes.add(bool(totals))
    assert outcomes == {False, True}


check_scrambles(random.Random(1))
check_classes(random.Random(2))
check_music(random.Random(3))
check_choices(random.Random(4))
