#!/usr/bin/env python3
# Checks that the time for a configuration grows in step with the deliveries that apply to it.
import os
import resource
import subprocess
from pathlib import Path


# Returns the CPU time of a preview, where each version replaces all the earlier ones.
def seconds(cars, versions):
    Path("f").write_text("firmware")
    with open("configurations.csv", "w") as sheet:
        print("configuration,slots", *(f"c{at},engine" for at in range(cars)), sep="\n", file=sheet)
    with open("deliveries.csv", "w") as sheet:
        print("delivery,supplier,slot,file,condition,replaces", file=sheet)
        for version in range(versions):
            print(f"v{version},Acme,engine,f,always,", *(f"v{n}" for n in range(version)), file=sheet)

    start = sum(resource.getrusage(resource.RUSAGE_CHILDREN)[:2])
    done = subprocess.run([os.environ["PROGRAM"], "preview", "."], capture_output=True, text=True)
    assert done.returncode == 0, done.stderr
    return sum(resource.getrusage(resource.RUSAGE_CHILDREN)[:2]) - start


# Both runs have a million pairs of a configuration and a delivery.
few, many = seconds(50_000, 20), seconds(5_000, 200)
assert many < 5 * few, f"{few:.2f} s with few versions, and {many:.2f} s with many"
