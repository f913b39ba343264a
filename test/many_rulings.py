#!/usr/bin/env python3
"""Fills in held.csv for 100,000 held ballots, and gives it back to $PROGRAM as rulings."""
import csv
import json
import os
import subprocess

VOTERS = 25_000
ANONYMOUS = 50_000  # These share one identifier, and each has a batch of its own.

with open("contest.json", "w") as file:
    json.dump({
        "title": "Leader",
        "candidates": ["Ann", "Bo"],
        "layouts": {"A": {"ranks": 2, "rows": ["Ann", "Bo"]}},
    }, file)

with open("ballots.csv", "w") as file:
    file.write("batch,ballot,layout,grid\n")
    for number in range(VOTERS):
        file.write(f"hall,-v{number},A,../x.\nonline,-v{number},A,x./.x\n")
    for number in range(ANONYMOUS):
        file.write(f"box {number},anonymous,A,../x.\n")


def run(*options):
    command = [os.environ["PROGRAM"], "contest.json", "ballots.csv", *options]
    return subprocess.run(command, stdout=subprocess.DEVNULL).returncode


def read(path):
    with open(path, encoding="utf-8-sig") as file:
        return list(csv.DictReader(file))


assert run("--out", "before") == 1
held = read("before/private/held.csv")
assert len(held) == 2 * VOTERS + ANONYMOUS

with open("rulings.csv", "w", newline="") as file:
    writer = csv.DictWriter(file, held[0].keys())
    writer.writeheader()
    for row in held:
        action = {"hall": "", "online": "count"}.get(row["batch"], "invalid")
        writer.writerow({**row, "action": action, "by": "RO"})

assert run("--rulings", "rulings.csv", "--out", "after") == 0
assert read("after/rankings.csv") == [{"ballots": str(VOTERS), "choice_1": "Ann", "choice_2": "Bo"}]
total = read("after/reconciliation.csv")[-1]
assert (int(total["received"]), int(total["invalid"])) == (len(held), VOTERS + ANONYMOUS)
statuses = [row["status"] for row in read("after/private/decisions.csv")]
assert statuses == ["applied"] * (VOTERS + ANONYMOUS)
