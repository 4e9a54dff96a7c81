#!/usr/bin/env python3
# Checks that a sheet with many options takes about as long as a narrow one with as many cells,
# whichever other sheet names those options.
from itertools import cycle, islice

from harness import deliveries_header, timed_run, write_source

mentions = 40_000


def value(car, option):
    return "no" if (car + option) % 7 else "yes"


# Each kind of source returns rows for the other sheets, which name options equally often at any width.
def plain(names):
    return {}


def listed_values(names):
    rows = cycle([name, listed] for name in names for listed in ["yes", "no"])
    return [["option", "value"], *islice(rows, mentions)]


def allowed(names):
    return {"options": listed_values(names)}


def unbuilt(names):
    return {"unbuilt": listed_values(names)}


def conditions(names):
    tested = cycle(names)
    rows = [[f"d{at}", "Acme", "tow", "x.hex", " or ".join(islice(tested, 10)), ""] for at in range(mentions // 10)]
    return {"deliveries": rows}


# Checks that just the cars with the last option have a gap, and returns how long the preview took.
def check_gap(kind, cars, options):
    names = [f"opt_{option:04}" for option in range(options)]
    rows = [[f"c{car}", *(value(car, option) for option in range(options)), "engine"] for car in range(cars)]
    sheets = {
        "configurations": [["configuration", *names, "slots"], *rows],
        "deliveries": [deliveries_header, ["d", "Acme", "engine", "x.hex", f"not {names[-1]}", ""]],
    }
    for name, more in kind(names).items():
        sheets.setdefault(name, []).extend(more)

    folder = f"{kind.__name__}-{options}"
    write_source(folder, **sheets)
    report, seconds = timed_run("preview", folder, exit_code=1)
    blocked = sum(row[-2] == "yes" for row in rows)
    assert f" {cars - blocked:,} ready in 1 folder, {blocked:,} blocked.\n" in report, report
    return seconds


slow = []
for kind in [plain, allowed, unbuilt, conditions]:
    narrow, wide = check_gap(kind, 40_000, 50), check_gap(kind, 400, 5_000)
    if wide > 3 * narrow:
        slow.append(f"{kind.__name__}: {narrow:.2f} s with few options, and {wide:.2f} s with many")
assert not slow, "\n".join(slow)
