#!/usr/bin/env python3
"""Runs the built program on a map the size of Kyrgyzstan, in cells of 1 km."""
import json
import os
import subprocess

COLUMNS, ROWS, RANGES = 900, 450, 9


# The ranges lie side by side, 40 km apart, with a pass from each to the next.
def range_at(x, y):
    return x // 100 + 1 if x % 100 < 60 and 175 <= y < 275 else 0


def corridor_at(x, y):
    return x // 100 + 1 if x % 100 >= 60 and x < 800 and 220 <= y < 230 else 0


layers = {
    "ranges": range_at,
    "corridors": corridor_at,
    "habitat": lambda x, y: 0.8 if range_at(x, y) or corridor_at(x, y) else 0.02,
    "prey": lambda x, y: 1.2,
    "barriers": lambda x, y: 0.5 if x % 100 == 80 else 0,
}
os.mkdir("country")
for name, value_at in layers.items():
    with open(f"country/{name}.asc", "w") as file:
        print(f"ncols {COLUMNS}\nnrows {ROWS}\nxllcorner 0\nyllcorner 0\ncellsize 1000", file=file)
        for y in range(ROWS):
            print(*(value_at(x, y) for x in range(COLUMNS)), file=file)

chance = {"low": 0.75, "high": 0.9}
study = {
    "ranges": [
        {"id": n, "name": f"Range {n}", "females": 15, "males": 15} for n in range(1, RANGES + 1)
    ],
    "corridors": [{"id": n, "name": f"Pass {n}"} for n in range(1, RANGES)],
    "rates": {
        "birth": chance,
        "litter_size": {"low": 2, "high": 2.5},
        "cub_survival": chance,
        "wanderer_survival": chance,
        "resident_survival": chance,
    },
}
with open("country/study.json", "w") as file:
    json.dump(study, file)

command = [os.environ["PROGRAM"], "rank", "country", "--futures", "8", "--json"]
forecast = json.loads(subprocess.check_output(command))
assert len(forecast["closures"]) == RANGES - 1
for reported in forecast["ranges"]:
    # A range has prey for 36 territories, and some ground is left over between them.
    assert 25 <= reported["territories"] <= 36, reported
    assert reported["summary"]["account"]["arrivals"] > 0, reported

# With all but two passes safe, a budget of 1 gives plans that lose one or both of them.
for corridor in study["corridors"][2:]:
    corridor["safe"] = True
with open("country/study.json", "w") as file:
    json.dump(study, file)

command = [os.environ["PROGRAM"], "protect", "country", "--budget", "1", "--futures", "8", "--json"]
protection = json.loads(subprocess.check_output(command))
plans = {tuple(plan["corridors"]): plan for plan in protection["plans"]}
assert set(plans) == {(), ("Pass 1",), ("Pass 2",)}
[closure] = [closure for closure in forecast["closures"] if closure["corridor"] == "Pass 2"]
for protected, closed in zip(plans[("Pass 1",)]["ranges"], closure["ranges"], strict=True):
    assert protected["summary"] == closed["summary"]

# Every pass has a year of its own, and the last is after the run, so protecting it saves nothing.
for corridor, year in zip(study["corridors"], [2, 9, 16, 23, 30, 37, 50, 10**9], strict=True):
    corridor.update(safe=False, cost=1 if year > 50 else 2, lost_in_year=year)
with open("country/study.json", "w") as file:
    json.dump(study, file)

one, other = json.loads(subprocess.check_output(command))["plans"]
assert (one["corridors"], other["corridors"]) == ([], ["Pass 8"])
assert one["ranges"] == other["ranges"]
