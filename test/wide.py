#!/usr/bin/env python3
# Checks that a sheet with many options takes about as long as a narrow one with as many cells.
import os
import resource
import subprocess
from pathlib import Path


def write_sheet(name, rows):
    Path(name).write_text("".join(",".join(row) + "\n" for row in rows))


def value(car, option):
    return "no" if (car + option) % 7 else "yes"


# Returns the CPU time of a preview.
def seconds(cars, options):
    names = [f"opt_{option:04}" for option in range(options)]
    Path("x.hex").write_text("x")
    rows = [[f"c{car}", *(value(car, option) for option in range(options)), "engine"] for car in range(cars)]
    write_sheet("configurations.csv", [["configuration", *names, "slots"], *rows])
    Path("deliveries.csv").write_text("delivery,supplier,slot,file,condition,replaces\nd,Acme,engine,x.hex,always,\n")

    start = sum(resource.getrusage(resource.RUSAGE_CHILDREN)[:2])
    done = subprocess.run([os.environ["PROGRAM"], "preview", "."], capture_output=True, text=True)
    assert done.returncode == 0, done.stderr
    assert f"{cars:,} ready in 1 folder, 0 blocked.\n" in done.stdout, done.stdout
    return sum(resource.getrusage(resource.RUSAGE_CHILDREN)[:2]) - start


narrow, wide = seconds(60_000, 50), seconds(1_000, 3_000)
assert wide < 3 * narrow, f"{narrow:.2f} s with few options, and {wide:.2f} s with many"
