#!/usr/bin/env python3
# Checks that a sheet with many options takes about as long as a narrow one with as many cells,
# whichever other sheet names those options.
import os
import resource
import subprocess
from itertools import cycle, islice
from pathlib import Path

deliveries_header = ["delivery", "supplier", "slot", "file", "condition", "replaces"]
mentions = 40_000


def value(car, option):
    return "no" if (car + option) % 7 else "yes"


# Each kind of source returns rows for the other sheets, which name options equally often at any width.
def plain(names):
    return {}


def listed_values(names):
    rows = cycle([name, listed] for name in names for listed in ["yes", "no"])
    return [["option", "value"], *islice(rows, mentions)]


def allowed(names):
    return {"options.csv": listed_values(names)}


def unbuilt(names):
    return {"unbuilt.csv": listed_values(names)}


def conditions(names):
    tested = cycle(names)
    rows = [[f"d{at}", "Acme", "tow", "x.hex", " or ".join(islice(tested, 10)), ""] for at in range(mentions // 10)]
    return {"deliveries.csv": rows}


# Returns the CPU time of a preview. The cars with the last option are left with a gap.
def seconds(kind, cars, options):
    names = [f"opt_{option:04}" for option in range(options)]
    rows = [[f"c{car}", *(value(car, option) for option in range(options)), "engine"] for car in range(cars)]
    sheets = {
        "configurations.csv": [["configuration", *names, "slots"], *rows],
        "deliveries.csv": [deliveries_header, ["d", "Acme", "engine", "x.hex", f"not {names[-1]}", ""]],
    }
    for name, more in kind(names).items():
        sheets.setdefault(name, []).extend(more)

    source = Path(f"{kind.__name__}-{options}")
    source.mkdir()
    (source / "x.hex").write_text("x")
    for name, sheet in sheets.items():
        (source / name).write_text("".join(",".join(row) + "\n" for row in sheet))

    start = sum(resource.getrusage(resource.RUSAGE_CHILDREN)[:2])
    done = subprocess.run([os.environ["PROGRAM"], "preview", source], capture_output=True, text=True)
    assert done.returncode == 1, done.stderr
    blocked = sum(row[-2] == "yes" for row in rows)
    assert f" {cars - blocked:,} ready in 1 folder, {blocked:,} blocked.\n" in done.stdout, done.stdout
    return sum(resource.getrusage(resource.RUSAGE_CHILDREN)[:2]) - start


slow = []
for kind in [plain, allowed, unbuilt, conditions]:
    narrow, wide = seconds(kind, 40_000, 50), seconds(kind, 400, 5_000)
    if wide > 3 * narrow:
        slow.append(f"{kind.__name__}: {narrow:.2f} s with few options, and {wide:.2f} s with many")
assert not slow, "\n".join(slow)
