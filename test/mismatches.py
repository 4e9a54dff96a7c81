#!/usr/bin/env python3
# Stages a large fleet whose every delivery names others, and checks just who is blocked.
# Usage: mismatches.py [CONFIGURATIONS]
import random
import sys

from harness import deliveries_header, read_index, run, write_source

count = int(sys.argv[1]) if len(sys.argv) > 1 else 20_000
markets, units = range(40), range(25)
rng = random.Random(1)
cars = [(rng.choice(markets), rng.choice(["yes", "no"])) for _ in range(count)]

needs = " ".join(f"sw{unit} cal{unit}" for unit in units)
configurations = [["configuration", "market", "sport", "slots"]]
configurations += [[f"c{at}", f"m{market}", sport, needs] for at, (market, sport) in enumerate(cars)]

# Each unit's software works with any market's calibration, and the other way around.
deliveries = [
    [*deliveries_header, "works_with"],
    ["tuned", "Tarato", "cal7", "f", "market = m3 and sport", "cal7-m3", ""],
]
for unit in units:
    for slot, other in [(f"sw{unit}", f"cal{unit}"), (f"cal{unit}", f"sw{unit}")]:
        named = " ".join(f"{other}-m{market}" for market in markets)
        for market in markets:
            deliveries.append([f"{slot}-m{market}", "Acme", slot, "f", f"market = m{market}", "", named])

write_source("source", configurations=configurations, deliveries=deliveries)
report = run("stage", "source", "--out", "release", exit_code=1)
[mismatch] = [text for text in report.split("\n\n") if text.startswith("Mismatch")]
blocked = cars.count((3, "yes"))
assert mismatch.startswith(f"Mismatch between sw7 and cal7: {blocked:,} configurations blocked\n")
assert "would get: tuned (Tarato)\n  when: market = m3 and sport = yes\n" in mismatch

staged = [name for name, _ in read_index("release")]
assert staged == [f"c{at}" for at, car in enumerate(cars) if car != (3, "yes")]
