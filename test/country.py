#!/usr/bin/env python3
"""Runs the built program on a map the size of Kyrgyzstan, in cells of 1 km."""
from studies import rates, report, write_assumptions, write_grids

COLUMNS, ROWS, RANGES = 900, 450, 9


# The ranges lie side by side, 40 km apart, with a pass from each to the next.
def range_at(x, y):
    return x // 100 + 1 if x % 100 < 60 and 175 <= y < 275 else 0


def corridor_at(x, y):
    return x // 100 + 1 if x % 100 >= 60 and x < 800 and 220 <= y < 230 else 0


write_grids(
    COLUMNS,
    ROWS,
    1000,
    ranges=range_at,
    corridors=corridor_at,
    habitat=lambda x, y: 0.8 if range_at(x, y) or corridor_at(x, y) else 0.02,
    prey=1.2,
    barriers=lambda x, y: 0.5 if x % 100 == 80 else 0,
)
study = {
    "ranges": [
        {"id": n, "name": f"Range {n}", "females": 15, "males": 15} for n in range(1, RANGES + 1)
    ],
    "corridors": [{"id": n, "name": f"Pass {n}"} for n in range(1, RANGES)],
    "rates": rates(birth=(0.75, 0.9), litter_size=(2, 2.5), survival=(0.75, 0.9)),
}
write_assumptions(study)

forecast = report("rank", "--futures", 8)
assert len(forecast["closures"]) == RANGES - 1
for reported in forecast["ranges"]:
    # A range has prey for 36 territories, and some ground is left over between them.
    assert 25 <= reported["territories"] <= 36, reported
    assert reported["summary"]["account"]["arrivals"] > 0, reported

# With all but two passes safe, a budget of 1 gives plans that lose one or both of them.
for corridor in study["corridors"][2:]:
    corridor["safe"] = True
write_assumptions(study)

protection = report("protect", "--budget", 1, "--futures", 8)
plans = {tuple(plan["corridors"]): plan for plan in protection["plans"]}
assert set(plans) == {(), ("Pass 1",), ("Pass 2",)}
[closure] = [closure for closure in forecast["closures"] if closure["corridor"] == "Pass 2"]
for protected, closed in zip(plans[("Pass 1",)]["ranges"], closure["ranges"], strict=True):
    assert protected["summary"] == closed["summary"]

# Every pass has a year of its own, and the last is after the run, so protecting it saves nothing.
for corridor, year in zip(study["corridors"], [2, 9, 16, 23, 30, 37, 50, 10**9], strict=True):
    corridor.update(safe=False, cost=1 if year > 50 else 2, lost_in_year=year)
write_assumptions(study)

one, other = report("protect", "--budget", 1, "--futures", 8)["plans"]
assert (one["corridors"], other["corridors"]) == ([], ["Pass 8"])
assert one["ranges"] == other["ranges"]
