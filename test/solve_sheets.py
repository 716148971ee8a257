#!/usr/bin/env python3
"""Runs the built program, solves each puzzle from its picture alone, and compares the key.

The solver only works downward, so it shares no method with the program's search.
"""
import os
import re
import subprocess
import xml.etree.ElementTree as ElementTree


def read_sheet(path):
    """Returns the kites' letters, the owners' letters, each level's moves, and the heading."""
    root = ElementTree.parse(path).getroot()

    def drawn(kind, attribute):
        items = [item for item in root.iter() if item.get("class") == kind]
        return [([int(n) for n in re.findall(r"-?\d+", item.get(attribute))], item) for item in items]

    def row(kind):
        return sorted((at[0], "".join(item.itertext()).split()[0]) for at, item in drawn(kind, "transform"))

    columns = [x for x, _ in row("kite")]
    rules = [path[1] for path, _ in drawn("rule", "d")]
    strands = [path for path, _ in drawn("strand", "d")]
    levels = [
        # For each place below the level, the place above that its line came from. A cloud has none.
        tuple(columns.index(s[0]) for s in sorted(strands, key=lambda s: s[6]) if (s[1], s[7]) == span)
        for span in zip(rules, rules[1:])
    ]
    kites, owners = (tuple(letter for _, letter in row(kind)) for kind in ("kite", "owner"))
    return kites, owners, levels, " ".join(root.itertext())


def all_moves(places):
    if len(places) < 2:
        return [places]
    stay = [places[:1] + rest for rest in all_moves(places[1:])]
    return stay + [(places[1], places[0]) + rest for rest in all_moves(places[2:])]


def solve(kites, owners, levels, total):
    """Returns the answers, though no more than two."""
    choices = [
        (moves, sum(source > place for place, source in enumerate(moves)))
        for moves in all_moves(tuple(range(len(kites))))
    ]
    ways = {(kites, 0): [[]]}
    for level in levels:
        below = {}
        for (order, used), paths in ways.items():
            for moves, swaps in [(level, 0)] if level else choices:
                if used + swaps <= total:
                    found = below.setdefault((tuple([order[p] for p in moves]), used + swaps), [])
                    if len(found) < 2:
                        found += [path + [moves] for path in paths[: 2 - len(found)]]
        ways = below
    return ways.get((owners, total), [])


def check(lines, levels, clouds, seed):
    options = f"--lines {lines} --levels {levels} --clouds {clouds} --seed {seed} --out sheets"
    printed = subprocess.check_output([os.environ["PROGRAM"], *options.split()], text=True)
    _, puzzle_file, key_file = printed.splitlines()

    kites, owners, shown, words = read_sheet(puzzle_file)
    assert (len(kites), len(shown)) == (lines, levels) and 1 <= shown.count(()) <= clouds, options
    total = int(re.search(r"exactly (\d+) swap", words)[1])
    key_kites, key_owners, key, _ = read_sheet(key_file)
    assert (key_kites, key_owners) == (kites, owners), options
    assert solve(kites, owners, shown, total) == [key], options


for seed in range(10):
    check(5, 6, 2, seed)
    check(6, 9, 4, seed)
check(3, 2, 1, 0)
check(3, 16, 16, 0)
check(8, 2, 2, 0)
check(8, 16, 16, 2**56)  # The largest of everything.
