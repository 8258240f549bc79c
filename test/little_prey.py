#!/usr/bin/env python3
"""Checks that ground with too little prey takes the built program little longer than rich ground.

The map is one square range in cells of 100 m. An argument sets the number of cells along its side.
"""
import json
import math
import os
import random
import subprocess
import sys
from pathlib import Path

SIDE = int(sys.argv[1]) if len(sys.argv) > 1 else 700
EXAMPLE = Path(__file__).resolve().parent.parent / "examples" / "five-ranges"


def write_grid(name, value_at):
    with open(f"study/{name}.asc", "w") as file:
        print(f"ncols {SIDE}\nnrows {SIDE}\nxllcorner 0\nyllcorner 0\ncellsize 100", file=file)
        for y in range(SIDE):
            print(" ".join(str(value_at(x, y)) for x in range(SIDE)), file=file)


def seconds(prey_at, habitat_at=lambda x, y: 0.8):
    """The processor time of a diary, which depends less on other scripts than the clock's does."""
    write_grid("prey", prey_at)
    write_grid("habitat", habitat_at)
    before = os.times().children_user
    command = [os.environ["PROGRAM"], "follow", "study", "--years", "1"]
    subprocess.run(command, check=True, capture_output=True)
    return os.times().children_user - before


os.mkdir("study")
study = json.loads((EXAMPLE / "study.json").read_text())
study.update(ranges=[{"id": 1, "name": "Wide", "females": 5, "males": 5}], corridors=[])
Path("study/study.json").write_text(json.dumps(study))
for name, value in {"ranges": 1, "corridors": 0, "barriers": 0}.items():
    write_grid(name, lambda x, y: value)

# A territory needs 0.4 prey per km².
RICH = SIDE * 3 // 10
random.seed(1)
meadows = [(random.randrange(SIDE), random.randrange(SIDE)) for _ in range(8)]
rich = seconds(lambda x, y: 1.2)
poor = {
    "bare": seconds(lambda x, y: 1.2 if y < RICH else 0),
    "thin": seconds(lambda x, y: 1.2 if y < RICH else 0.3),
    "just too thin": seconds(lambda x, y: 1.2 if x + y < 2 * RICH else 0.39),
    "uneven": seconds(lambda x, y: 1.2 if x < RICH else random.randrange(39) / 100),
    "meadows": seconds(lambda x, y: 2 if any(math.dist((x, y), at) < 70 for at in meadows) else 0.1),
    "holes": seconds(lambda x, y: 1.2 if y < RICH else 0.3, lambda x, y: int(random.random() < 0.9)),
    "pockets": seconds(
        lambda x, y: 1.2 if y < RICH else 0.3,
        lambda x, y: int(y < RICH or min(x % 200, y % 200) > 0),
    ),
}
times_as_long = {name: round(taken / rich, 1) for name, taken in poor.items()}
print(times_as_long)

# These two have many cores that only just fall short, and each of those needs its whole search.
limits = {"uneven": 4, "meadows": 4}
for name, ratio in times_as_long.items():
    assert ratio <= limits.get(name, 2), name
