#!/usr/bin/env python3
# Checks that the time for a configuration grows in step with the deliveries that apply to it.
import os
import random
import resource
import subprocess
from pathlib import Path


# Each history returns its rows, as a version and those that it replaces.
def oldest_first(count):
    return [(version, range(version)) for version in range(count)]


def newest_first(count):
    return oldest_first(count)[::-1]


def shuffled(count):
    return random.Random(1).sample(oldest_first(count), count)


def two_newest(count):
    return oldest_first(count - 1) + [(count - 1, range(count - 2))]


# Returns the CPU time of a preview.
def seconds(cars, rows, exit_code):
    Path("f").write_text("firmware")
    with open("configurations.csv", "w") as sheet:
        print("configuration,slots", *(f"c{at},engine" for at in range(cars)), sep="\n", file=sheet)
    with open("deliveries.csv", "w") as sheet:
        print("delivery,supplier,slot,file,condition,replaces", file=sheet)
        for version, replaced in rows:
            print(f"v{version},Acme,engine,f,always,", *(f"v{n}" for n in replaced), file=sheet)

    start = sum(resource.getrusage(resource.RUSAGE_CHILDREN)[:2])
    done = subprocess.run([os.environ["PROGRAM"], "preview", "."], capture_output=True, text=True)
    assert done.returncode == exit_code, done.stderr
    return sum(resource.getrusage(resource.RUSAGE_CHILDREN)[:2]) - start


for history, exit_code in [(oldest_first, 0), (newest_first, 0), (shuffled, 0), (two_newest, 1)]:
    # Both runs have a million pairs of a configuration and a delivery.
    few, many = seconds(50_000, history(20), exit_code), seconds(5_000, history(200), exit_code)
    assert many < 5 * few, f"{history.__name__}: {few:.2f} s with few versions, and {many:.2f} s with many"
