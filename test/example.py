#!/usr/bin/env python3
"""Runs the built program on the example study."""
import csv
import json
import shutil
from collections import Counter, defaultdict

import studies

shutil.copytree(studies.EXAMPLE, studies.STUDY)


def run(command, *options):
    """Returns what the command prints. The example gets no warning."""
    finished = studies.run(command, *options)
    assert finished.stderr == "", finished.stderr
    return finished.stdout


def check_ranking():
    """The only passes to the two smallest ranges matter most, on every run."""
    printed = run("rank", "--futures", "300", "--json")
    assert printed == run("rank", "--futures", "300", "--json")
    closures = json.loads(printed)["closures"]
    assert {closure["corridor"] for closure in closures[:2]} == {"Juniper Gap", "Marmot Pass"}
    assert closures[2]["rank"] == 3

    # These are the seasons that each closure adds. If they change, so may README.md's figures.
    seasons = [round(closure["extra_pairless_years"]["mean"] * 300 * 4) for closure in closures]
    assert seasons == [14789, 11672, 3105, 1552, 744]


def check_ledgers(ranges, *options):
    """The ledgers of three futures reconcile, and add up to what rank reported for them."""
    totals = defaultdict(Counter)
    for future in "123":
        count = {}
        for row in csv.DictReader(run("ledger", "--future", future, *options).splitlines()):
            name, start, end = row["range"], int(row["start"]), int(row["end"])
            flows = {key: int(row[key]) for key in ("births", "deaths", "arrivals", "departures")}
            births, deaths, arrivals, departures = flows.values()
            assert end == start + births - deaths + arrivals - departures, row
            if name in count:
                assert start == count[name], row
            else:
                totals[name]["opening"] += start
            count[name] = end
            totals[name].update(flows)
        for name, end in count.items():
            totals[name]["closing"] += end
    for reported in ranges:
        assert reported["summary"]["account"] == dict(totals[reported["name"]]), reported


def check_commands_agree():
    forecast = json.loads(run("rank", "--futures", "3", "--seed", "9", "--json"))
    check_ledgers(forecast["ranges"], "--seed", "9")
    for closure in forecast["closures"]:
        check_ledgers(closure["ranges"], "--seed", "9", "--close", closure["corridor"])

    # A plan's futures are those of ledger with the other corridors closed, in any order.
    printed = run("protect", "--budget", "2", "--futures", "3", "--seed", "9", "--json")
    protection = json.loads(printed)
    assert len(protection["plans"]) == 16
    corridors = [closure["corridor"] for closure in forecast["closures"]]
    for plan in protection["plans"]:
        closing = [f"--close={name}" for name in corridors if name not in plan["corridors"]]
        check_ledgers(plan["ranges"], "--seed", "9", *closing)


def check_diaries(name, year):
    """With a corridor closed, every diary is the open one until its year, and some differ later."""
    changed = 0
    for future in "12345678":
        kept = run("follow", "--future", future)
        lost = run("follow", "--future", future, "--close", name)
        start = f"\nYear {year} "
        assert kept[: kept.index(start)] == lost[: lost.index(start)]
        changed += kept != lost
    assert changed > 0


check_ranking()
check_commands_agree()

study = studies.example_assumptions()
for corridor, year in zip(study["corridors"], [12, 1, 20, 12, 51], strict=True):
    corridor["lost_in_year"] = year
studies.write_assumptions(study)
check_commands_agree()
check_diaries("Eagle Pass", 12)
check_diaries("Juniper Gap", 20)
