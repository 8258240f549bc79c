"""What the scripts in this folder share: writing a study, and running the built program on it."""
import json
import os
import subprocess
from pathlib import Path

EXAMPLE = Path(__file__).resolve().parent.parent / "examples" / "five-ranges"

# Each script starts in an empty folder of its own.
STUDY = Path("study")


def write_grids(columns, rows, cell_metres, **layers):
    """Each layer is one value for every cell, or a function of a cell's column and row."""
    STUDY.mkdir(exist_ok=True)
    header = f"ncols {columns}\nnrows {rows}\nxllcorner 0\nyllcorner 0\ncellsize {cell_metres}"
    for name, layer in layers.items():
        with open(STUDY / f"{name}.asc", "w") as file:
            print(header, file=file)
            for y in range(rows):
                values = (layer(x, y) if callable(layer) else layer for x in range(columns))
                print(" ".join(map(str, values)), file=file)


def write_assumptions(assumptions):
    STUDY.mkdir(exist_ok=True)
    (STUDY / "study.json").write_text(json.dumps(assumptions))


def example_assumptions():
    return json.loads((EXAMPLE / "study.json").read_text())


def rates(birth, litter_size, survival):
    """Each argument is a low and a high, and all cats survive alike."""
    bounds = {"birth": birth, "litter_size": litter_size}
    bounds.update({f"{kind}_survival": survival for kind in ("cub", "wanderer", "resident")})
    return {name: {"low": low, "high": high} for name, (low, high) in bounds.items()}


def run(command, *options, timeout=None):
    """Runs a command that has to succeed, and returns the finished process."""
    arguments = [os.environ["PROGRAM"], command, STUDY, *map(str, options)]
    finished = subprocess.run(arguments, capture_output=True, text=True, timeout=timeout)
    assert finished.returncode == 0, finished.stderr
    return finished


def report(command, *options, timeout=None):
    return json.loads(run(command, *options, "--json", timeout=timeout).stdout)
