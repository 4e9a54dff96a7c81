#!/usr/bin/env python3
# Checks the description of a plain gap in a fleet that has few of its options' combinations.
# Usage: gaps.py [CONFIGURATIONS]
import random
import sys

from harness import deliveries_header, run, write_source

count = int(sys.argv[1]) if len(sys.argv) > 1 else 1_500
markets = [f"m{n}" for n in range(16)]
covered = markets[:3]
rng = random.Random(1)
cars = [(rng.choice(markets), [rng.choice("abcd") for _ in range(10)]) for _ in range(count)]

configurations = [["configuration", "market", *(f"o{n}" for n in range(10)), "slots"]]
configurations += [[f"c{at}", market, *values, "cal"] for at, (market, values) in enumerate(cars)]
condition = f"o0 = a or market in ({', '.join(covered)})"
deliveries = [deliveries_header, ["cal", "Motorix", "cal", "f", condition, ""]]
write_source("source", configurations=configurations, deliveries=deliveries)

# Values come in the order in which the sheet first has them.
gap_markets = dict.fromkeys(market for market, _ in cars if market not in covered)
gap_values = dict.fromkeys(values[0] for _, values in cars if values[0] != "a")
report = run("preview", "source", exit_code=1)
when = f"when: market in ({', '.join(gap_markets)}) and o0 in ({', '.join(gap_values)})\n"
assert when in report, report
