#!/usr/bin/env python3
"""Runs the built program on a study with as many plans as it allows."""
import itertools
import json
import os
import subprocess

PASSES = [f"Pass {n}" for n in range(1, 9)]

# Each pass joins a lone female to a lone male, and a wall keeps each pair from the next.
layers = {
    "ranges": lambda n: [2 * n - 1, 0, 2 * n, 0],
    "corridors": lambda n: [0, n, 0, 0],
    "habitat": lambda n: [1, 1, 1, 1],
    "prey": lambda n: [2, 0, 2, 0],
    "barriers": lambda n: [0, 0, 0, 1],
}
os.mkdir("pairs")
for name, cells_of in layers.items():
    with open(f"pairs/{name}.asc", "w") as file:
        print("ncols 32\nnrows 1\nxllcorner 0\nyllcorner 0\ncellsize 10000", file=file)
        print(*(cell for n in range(1, 9) for cell in cells_of(n)), file=file)

chance = {"low": 0.8, "high": 0.9}
study = {
    "ranges": [
        {"id": n, "name": f"Range {n}", "females": n % 2, "males": 1 - n % 2} for n in range(1, 17)
    ],
    "corridors": [{"id": n, "name": name} for n, name in enumerate(PASSES, 1)],
    "rates": {
        "birth": {"low": 0, "high": 0},
        "litter_size": {"low": 1, "high": 1},
        "cub_survival": chance,
        "wanderer_survival": chance,
        "resident_survival": chance,
    },
}
with open("pairs/study.json", "w") as file:
    json.dump(study, file)

# Each run takes about a second or less. The first is the hardest for the exact test, and took over
# half a minute when that counted every way of signing the differences.
for budget, futures in [(4, 20), (8, 20), (8, 200)]:
    options = ["--budget", str(budget), "--futures", str(futures), "--years", "5", "--json"]
    command = [os.environ["PROGRAM"], "protect", "pairs", *options]
    plans = json.loads(subprocess.check_output(command, timeout=20))["plans"]
    expected = [plan for size in range(budget + 1) for plan in itertools.combinations(PASSES, size)]
    assert sorted(tuple(plan["corridors"]) for plan in plans) == sorted(expected)

# With enough futures, protecting every pass beats all 255 other plans.
assert [plan["corridors"] for plan in plans if not plan["is_beaten"]] == [PASSES]
