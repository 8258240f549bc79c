#!/usr/bin/env python3
"""Checks that ground with too little prey doesn't keep the built program waiting.

Each map is one square range in cells of 100 m, where a territory needs 0.4 prey per km². An argument
sets the number of cells along the side of those that are timed against rich ground.
"""
import math
import os
import random
import sys

from studies import example_assumptions, rates, report, run, write_assumptions, write_grids


def check_range_with_no_territory():
    write_grids(300, 300, 100, ranges=1, corridors=0, habitat=1, prey=0.39, barriers=0)
    write_assumptions({
        "ranges": [{"id": 1, "name": "Poor", "females": 0, "males": 0}],
        "corridors": [],
        "rates": rates(birth=(1, 1), litter_size=(1, 1), survival=(1, 1)),
    })

    # It takes under a second. Searching from every cell would take about half an hour.
    forecast = report("rank", "--futures", 1, timeout=90)
    assert forecast["ranges"][0]["territories"] == 0


def check_pace_against_rich_ground(side):
    def seconds(prey, habitat=0.8):
        """The processor time of a diary, which depends less on other scripts than the clock's."""
        write_grids(side, side, 100, prey=prey, habitat=habitat)
        before = os.times().children_user
        run("follow", "--years", 1)
        return os.times().children_user - before

    wide = {"id": 1, "name": "Wide", "females": 5, "males": 5}
    write_assumptions(example_assumptions() | {"ranges": [wide], "corridors": []})
    write_grids(side, side, 100, ranges=1, corridors=0, barriers=0)

    band = side * 3 // 10  # How far the rich part of a poor map goes.
    random.seed(1)
    meadows = [(random.randrange(side), random.randrange(side)) for _ in range(8)]

    def thin(x, y):
        return 1.2 if y < band else 0.3

    rich = seconds(1.2)
    poor = {
        "bare": seconds(lambda x, y: 1.2 if y < band else 0),
        "thin": seconds(thin),
        "just too thin": seconds(lambda x, y: 1.2 if x + y < 2 * band else 0.39),
        "uneven": seconds(lambda x, y: 1.2 if x < band else random.randrange(39) / 100),
        "meadows": seconds(
            lambda x, y: 2 if any(math.dist((x, y), at) < 70 for at in meadows) else 0.1
        ),
        "holes": seconds(thin, lambda x, y: int(random.random() < 0.9)),
        "pockets": seconds(thin, lambda x, y: int(y < band or min(x % 200, y % 200) > 0)),
    }
    times_as_long = {name: round(taken / rich, 1) for name, taken in poor.items()}
    print(times_as_long)

    # These two have many cores that only just fall short, and each of those needs its whole search.
    limits = {"uneven": 4, "meadows": 4}
    for name, ratio in times_as_long.items():
        assert ratio <= limits.get(name, 2), name


check_range_with_no_territory()
check_pace_against_rich_ground(int(sys.argv[1]) if len(sys.argv) > 1 else 700)
