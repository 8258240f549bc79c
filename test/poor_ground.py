#!/usr/bin/env python3
"""Runs the built program on a range in cells of 100 m, with just too little prey for a territory."""
import json
import os
import subprocess

SIDE = 300

os.mkdir("poor")
for name, value in {"ranges": 1, "corridors": 0, "habitat": 1, "prey": 0.39, "barriers": 0}.items():
    with open(f"poor/{name}.asc", "w") as file:
        print(f"ncols {SIDE}\nnrows {SIDE}\nxllcorner 0\nyllcorner 0\ncellsize 100", file=file)
        print(f"{value} " * SIDE * SIDE, file=file)

rates = ["birth", "litter_size", "cub_survival", "wanderer_survival", "resident_survival"]
study = {
    "ranges": [{"id": 1, "name": "Poor", "females": 0, "males": 0}],
    "corridors": [],
    "rates": {rate: {"low": 1, "high": 1} for rate in rates},
}
with open("poor/study.json", "w") as file:
    json.dump(study, file)

# It takes under a second. Searching from every cell would take about half an hour.
command = [os.environ["PROGRAM"], "rank", "poor", "--futures", "1", "--json"]
forecast = json.loads(subprocess.check_output(command, timeout=90))
assert forecast["ranges"][0]["territories"] == 0
