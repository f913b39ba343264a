#!/usr/bin/env python3
"""Runs a large party's contest through $PROGRAM, and compares it with what the voters meant."""
import collections
import csv
import json
import os
import random
import subprocess

BALLOTS = 500_000
RANKS = 8
rng = random.Random(2027)
names = [f"Candidate {n}" for n in range(RANKS)]
withdrawn = names[3]
layouts = {f"L{n}": rng.sample(names, len(names)) for n in range(20)}

with open("contest.json", "w") as file:
    json.dump({
        "title": "Leader",
        "candidates": names,
        "withdrawn": [withdrawn],
        "layouts": {label: {"ranks": RANKS, "rows": rows} for label, rows in layouts.items()},
        "rules": {"withdrawal": "skip"},
    }, file)

meant, totals = collections.Counter(), collections.Counter()
rows_by_rank = ["." * rank + "x" + "." * (RANKS - rank - 1) for rank in range(RANKS)]
with open("ballots.csv", "w") as file:
    file.write("batch,ballot,layout,grid\n")
    for number in range(BALLOTS):
        choices = rng.sample(names, rng.randint(0, RANKS))
        marked = dict(zip(choices, rows_by_rank))
        ranking = tuple(name for name in choices if name != withdrawn)
        if len(choices) >= 2 and number % 50 == 0:
            marked[choices[-1]] = marked[choices[-2]]  # The contest has no rule for a tie.
            totals.update(held=1, marks_held=len(choices))
        else:
            totals["exported" if ranking else "invalid" if choices else "blank"] += 1
            totals["marks_exported"] += len(ranking)
            totals["marks_discarded"] += len(choices) - len(ranking)
            if ranking:
                meant[ranking] += 1
        label = f"L{number % len(layouts)}"
        grid = "/".join(marked.get(name, "." * RANKS) for name in layouts[label])
        file.write(f"box {number // 500},B{number},{label},{grid}\n")


def read(path):
    with open(path, encoding="utf-8-sig") as file:
        return list(csv.reader(file))


def check(out, rankings, figures, *options):
    command = [os.environ["PROGRAM"], "contest.json", "ballots.csv", "--out", out, *options]
    assert subprocess.run(command, stdout=subprocess.DEVNULL).returncode == 1

    rows = read(f"{out}/rankings.csv")[1:]
    groups = [(tuple(filter(None, row[1:])), int(row[0])) for row in rows]
    assert sorted(groups) == sorted(rankings.items())

    header, *_, last = read(f"{out}/reconciliation.csv")
    reported = dict(zip(header[1:], map(int, last[1:])))
    assert reported["received"] == BALLOTS
    assert all(reported[column] == count for column, count in figures.items()), (reported, figures)
    assert len(read(f"{out}/private/discards.csv")) - 1 == figures["marks_discarded"]


check("whole", meant, totals)

shortened = collections.Counter()
for ranking, count in meant.items():
    shortened[ranking[:3]] += count
    cut_off = len(ranking[3:]) * count
    totals.update(marks_exported=-cut_off, marks_discarded=cut_off)
check("short", shortened, totals, "--max-choices", "3")
