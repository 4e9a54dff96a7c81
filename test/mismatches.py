#!/usr/bin/env python3
# Stages a large fleet whose every delivery names others, and checks just who is blocked.
# Usage: mismatches.py [CONFIGURATIONS]
import csv
import os
import random
import subprocess
import sys
from pathlib import Path

count = int(sys.argv[1]) if len(sys.argv) > 1 else 20_000
markets, units = range(40), range(25)
rng = random.Random(1)
cars = [(rng.choice(markets), rng.choice(["yes", "no"])) for _ in range(count)]

source = Path("source")
source.mkdir()
(source / "f").write_text("firmware")
with open(source / "configurations.csv", "w") as sheet:
    print("configuration,market,sport,slots", file=sheet)
    needs = " ".join(f"sw{unit} cal{unit}" for unit in units)
    for at, (market, sport) in enumerate(cars):
        print(f"c{at},m{market},{sport},{needs}", file=sheet)

# Each unit's software works with any market's calibration, and the other way around.
with open(source / "deliveries.csv", "w") as sheet:
    print("delivery,supplier,slot,file,condition,replaces,works_with", file=sheet)
    print("tuned,Tarato,cal7,f,market = m3 and sport,cal7-m3,", file=sheet)
    for unit in units:
        for slot, other in [(f"sw{unit}", f"cal{unit}"), (f"cal{unit}", f"sw{unit}")]:
            named = " ".join(f"{other}-m{market}" for market in markets)
            for market in markets:
                print(f"{slot}-m{market},Acme,{slot},f,market = m{market},,{named}", file=sheet)

command = [os.environ["PROGRAM"], "stage", "source", "--out", "release"]
done = subprocess.run(command, capture_output=True, text=True)
assert done.returncode == 1, done.stderr
[mismatch] = [text for text in done.stdout.split("\n\n") if text.startswith("Mismatch")]
blocked = cars.count((3, "yes"))
assert mismatch.startswith(f"Mismatch between sw7 and cal7: {blocked:,} configurations blocked\n")
assert "would get: tuned (Tarato)\n  when: market = m3 and sport = yes\n" in mismatch

with open("release/index.csv") as index:
    staged = [row["configuration"] for row in csv.DictReader(index)]
assert staged == [f"c{at}" for at, car in enumerate(cars) if car != (3, "yes")]
