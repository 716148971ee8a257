#!/usr/bin/env python3
"""Runs the built program, solves each puzzle from its picture alone, and compares the key.

The solver only works downward, so it shares no method with the program's search.
"""
import re
import xml.etree.ElementTree as ElementTree
from pathlib import Path

from harness import LARGEST_SEED, make


def read_sheet(svg):
    """Returns the kites' letters, the owners' letters, each level's moves, and the heading."""
    root = ElementTree.fromstring(svg)

    def drawn(kind, attribute):
        items = [item for item in root.iter() if item.get("class") == kind]
        return [([int(n) for n in re.findall(r"-?\d+", item.get(attribute))], item) for item in items]

    def row(kind):
        return sorted((at[0], "".join(item.itertext()).split()[0]) for at, item in drawn(kind, "transform"))

    columns = [x for x, _ in row("kite")]
    rules = [path[1] for path, _ in drawn("rule", "d")]
    strands = [path for path, _ in drawn("strand", "d")]
    levels = [
        # For each place below the level, the place above that its line came from. A cloud has none.
        tuple(columns.index(s[0]) for s in sorted(strands, key=lambda s: s[6]) if (s[1], s[7]) == span)
        for span in zip(rules, rules[1:])
    ]
    kites, owners = (tuple(letter for _, letter in row(kind)) for kind in ("kite", "owner"))
    return kites, owners, levels, " ".join(root.itertext())


def all_moves(places):
    if len(places) < 2:
        return [places]
    stay = [places[:1] + rest for rest in all_moves(places[1:])]
    return stay + [(places[1], places[0]) + rest for rest in all_moves(places[2:])]


def solve(kites, owners, levels, total):
    """Returns the answers, though no more than two."""
    choices = [
        (moves, sum(source > place for place, source in enumerate(moves)))
        for moves in all_moves(tuple(range(len(kites))))
    ]
    ways = {(kites, 0): [[]]}
    for level in levels:
        below = {}
        for (order, used), paths in ways.items():
            for moves, swaps in [(level, 0)] if level else choices:
                if used + swaps <= total:
                    found = below.setdefault((tuple([order[p] for p in moves]), used + swaps), [])
                    if len(found) < 2:
                        found += [path + [moves] for path in paths[: 2 - len(found)]]
        ways = below
    return ways.get((owners, total), [])


def count_missing(shown, clouds=None, hide=None):
    """Checks that a sheet has only clouds that were asked for, and returns how many it lacks."""
    hidden = {number for number, moves in enumerate(shown, 1) if not moves}
    asked = len(hide) if hide else clouds
    assert 1 <= len(hidden) <= asked and (not hide or hidden <= set(hide)), (clouds, hide, hidden)
    return asked - len(hidden)


def check(lines, levels, seed, **clouds_or_hide):
    """Returns how many clouds didn't fit."""
    code, _, _, (puzzle_file, key_file) = make(lines=lines, levels=levels, seed=seed, out="sheets", **clouds_or_hide)

    kites, owners, shown, words = read_sheet(Path(puzzle_file).read_text())
    assert (len(kites), len(shown)) == (lines, levels), code
    total = int(re.search(r"exactly (\d+) swap", words)[1])
    key_kites, key_owners, key, _ = read_sheet(Path(key_file).read_text())
    assert (key_kites, key_owners) == (kites, owners), code
    assert solve(kites, owners, shown, total) == [key], code
    return count_missing(shown, **clouds_or_hide)


def check_set(lines, levels, seed, pupils, **clouds_or_hide):
    name, summary, rows, files = make(lines=lines, levels=levels, seed=seed, pupils=pupils, **clouds_or_hide)
    total = int(re.search(r"hiding (\d+) swap", summary)[1])
    puzzles, keys = (
        [read_sheet(svg) for svg in re.findall("<svg.*?</svg>", Path(file).read_text(), re.DOTALL)]
        for file in files
    )
    assert len(rows) == len(puzzles) == len(keys) == len({tuple(key) for _, _, key, _ in keys}) == pupils, name

    neighbors_drawing = None
    for row, (kites, owners, shown, words), (_, _, key, _) in zip(rows, puzzles, keys):
        assert (len(kites), len(shown), count_missing(shown, **clouds_or_hide)) == (lines, levels, 0), row
        assert f"exactly {total} swap" in words and solve(kites, owners, shown, total) == [key], row
        assert row.split(" ", 2)[2] == spell_out(kites, shown, key), row
        drawing = {at: key[at] for at in range(levels) if not shown[at]}
        assert drawing != neighbors_drawing, row
        neighbors_drawing = drawing


def spell_out(order, shown, answer):
    clouds = []
    for at, moves in enumerate(answer):
        pairs = [order[place] + order[source] for place, source in enumerate(moves) if source > place]
        if not shown[at]:
            clouds.append(f"level {at + 1}: {' '.join(pairs)}")
        order = [order[source] for source in moves]
    return "; ".join(clouds)


for seed in range(10):
    check(5, 6, clouds=2, seed=seed)
    check(6, 9, clouds=4, seed=seed)
check(3, 2, clouds=1, seed=0)
check(3, 16, clouds=16, seed=0)
check(8, 2, clouds=2, seed=0)
check(8, 16, clouds=16, seed=LARGEST_SEED)  # The largest of everything.

check_set(3, 3, clouds=1, seed=0, pupils=6)  # The longest set of this size.
check_set(5, 6, clouds=2, seed=0, pupils=40)
check_set(4, 16, clouds=7, seed=0, pupils=40)
check_set(8, 16, clouds=3, seed=LARGEST_SEED - 1999, pupils=40)

# Some of these braids would have a second answer with both levels hidden.
for listed in ([6, 1], [3, 4]):
    assert {check(5, 6, hide=listed, seed=seed) for seed in range(10)} == {0, 1}
    check_set(5, 6, hide=listed, seed=0, pupils=5)
    check_set(5, 6, hide=listed, seed=0, pupils=40)
check(8, 16, hide=range(1, 17), seed=LARGEST_SEED)
check_set(8, 16, hide=[16], seed=LARGEST_SEED - 1999, pupils=40)
check_set(8, 16, hide=[1, 8, 16], seed=LARGEST_SEED - 1999, pupils=40)
