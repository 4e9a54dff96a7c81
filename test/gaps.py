#!/usr/bin/env python3
# Checks the description of a plain gap in a fleet that has few of its options' combinations.
# Usage: gaps.py [CONFIGURATIONS]
import os
import random
import subprocess
import sys
from pathlib import Path

count = int(sys.argv[1]) if len(sys.argv) > 1 else 1_500
markets = [f"m{n}" for n in range(16)]
covered = markets[:3]
rng = random.Random(1)
cars = [(rng.choice(markets), [rng.choice("abcd") for _ in range(10)]) for _ in range(count)]

Path("f").write_text("calibration")
with open("configurations.csv", "w") as sheet:
    print("configuration,market", *(f"o{n}" for n in range(10)), "slots", sep=",", file=sheet)
    for at, (market, values) in enumerate(cars):
        print(f"c{at}", market, *values, "cal", sep=",", file=sheet)

with open("deliveries.csv", "w") as sheet:
    print("delivery,supplier,slot,file,condition,replaces", file=sheet)
    print(f'cal,Motorix,cal,f,"o0 = a or market in ({", ".join(covered)})",', file=sheet)

# Values come in the order in which the sheet first has them.
gap_markets = dict.fromkeys(market for market, _ in cars if market not in covered)
gap_values = dict.fromkeys(values[0] for _, values in cars if values[0] != "a")
done = subprocess.run([os.environ["PROGRAM"], "preview", "."], capture_output=True, text=True)
assert done.returncode == 1, done.stderr
when = f"when: market in ({', '.join(gap_markets)}) and o0 in ({', '.join(gap_values)})\n"
assert when in done.stdout, done.stdout
