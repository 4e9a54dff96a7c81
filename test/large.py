#!/usr/bin/env python3
# Stages a large fleet with the built program, and checks each configuration's folder.
# Usage: large.py [CONFIGURATIONS]
import random
import sys
from pathlib import Path

from harness import deliveries_header, read_index, run, write_source

count = int(sys.argv[1]) if len(sys.argv) > 1 else 20_000
markets, switches, slots = range(20), range(30), range(50)
rng = random.Random(1)
cars = [(rng.choice(markets), [rng.choice(["yes", "no"]) for _ in switches]) for _ in range(count)]

needs = " ".join(f"s{slot}" for slot in slots)
configurations = [["configuration", "order_code", "market", *(f"o{n}" for n in switches), "slots"]]
for at, (market, values) in enumerate(cars):
    configurations.append([f"c{at}", f"code{at}", f"m{market}", *values, needs])

deliveries = [deliveries_header, ["rival", "Rival", "s1", "s1-m1-no", "market = m1 and o29", ""]]
for slot in slots:
    for market in markets:
        for value in ["yes", "no"]:
            name = f"s{slot}-m{market}-{value}"
            if name != "s0-m0-yes":
                condition = f"market = m{market} and o{slot % 2} = {value}"
                deliveries.append([name, "Acme", f"s{slot}", name, condition, ""])

write_source("source", configurations=configurations, deliveries=deliveries)
report = run("stage", "source", "--out", "release", exit_code=1)
assert "when: market = m0 and o0 = yes\n" in report
for value in ["yes", "no"]:
    assert f"rival (Rival), s1-m1-{value} (Acme)\n  when: market = m1 and o1 = {value} and o29 = yes\n" in report

folders = dict(read_index("release"))
contents = {
    folder.name: {file.parent.name: file.read_text() for file in folder.glob("*/*")}
    for folder in Path("release").glob("set-*")
}
for at, (market, values) in enumerate(cars):
    if (market, values[0]) == (0, "yes") or (market, values[29]) == (1, "yes"):
        assert f"c{at}" not in folders
    else:
        expected = {f"s{slot}": f"s{slot}-m{market}-{values[slot % 2]}" for slot in slots}
        assert contents[folders[f"c{at}"]] == expected

report = run("stage", "source", "--flat", "--all", "--last", "release", "--out", "flat", exit_code=1)
assert report.endswith(f" 0 changed, {count:,} unchanged.\n")
assert {folder.name for folder in Path("flat").glob("set-*")} == set(contents)
for folder, by_slot in contents.items():
    names = [by_slot[slot] for slot in sorted(by_slot)]  # Each file holds its own name.
    assert {file.name: file.read_text() for file in Path("flat", folder).iterdir()} == dict(zip(names, names))
    assert report.partition(f"Folder {folder}: ")[2].splitlines()[1] == "  files: " + ", ".join(names)

Path("source", "s2-m2-no").write_text("revised")
changed = sum((market, values[0]) == (2, "no") for market, values in cars)
report = run("preview", "source", "--last", "release", exit_code=1)
assert "when: market = m2 and o0 = no\n" in report
assert report.endswith(f"{changed:,} changed, {count - changed:,} unchanged.\n")
