#!/usr/bin/env python3
"""Runs the built program on a study with as many plans as it allows."""
import itertools

from studies import rates, report, write_assumptions, write_grids

PASSES = [f"Pass {n}" for n in range(1, 9)]

# Each pass joins a lone female to a lone male, and a wall keeps each pair from the next.
write_grids(
    32,
    1,
    10000,
    ranges=lambda x, y: x // 2 + 1 if x % 2 == 0 else 0,
    corridors=lambda x, y: x // 4 + 1 if x % 4 == 1 else 0,
    habitat=1,
    prey=lambda x, y: 2 if x % 2 == 0 else 0,
    barriers=lambda x, y: 1 if x % 4 == 3 else 0,
)
write_assumptions({
    "ranges": [
        {"id": n, "name": f"Range {n}", "females": n % 2, "males": 1 - n % 2} for n in range(1, 17)
    ],
    "corridors": [{"id": n, "name": name} for n, name in enumerate(PASSES, 1)],
    "rates": rates(birth=(0, 0), litter_size=(1, 1), survival=(0.8, 0.9)),
})

# Each run takes about a second or less. The first is the hardest for the exact test, where counting
# every way of signing the differences would take over half a minute.
for budget, futures in [(4, 20), (8, 20), (8, 200)]:
    options = ["--budget", budget, "--futures", futures, "--years", 5]
    plans = report("protect", *options, timeout=20)["plans"]
    expected = [plan for size in range(budget + 1) for plan in itertools.combinations(PASSES, size)]
    assert sorted(tuple(plan["corridors"]) for plan in plans) == sorted(expected)

# With enough futures, protecting every pass beats all 255 other plans.
assert [plan["corridors"] for plan in plans if not plan["is_beaten"]] == [PASSES]
