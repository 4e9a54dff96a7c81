#!/usr/bin/env python3
# Checks that the time for a configuration grows in step with the deliveries that apply to it.
import random

from harness import deliveries_header, timed_run, write_source


# Each history returns its rows, as a version and those that it replaces.
def oldest_first(count):
    return [(version, range(version)) for version in range(count)]


def newest_first(count):
    return oldest_first(count)[::-1]


def shuffled(count):
    return random.Random(1).sample(oldest_first(count), count)


def two_newest(count):
    return oldest_first(count - 1) + [(count - 1, range(count - 2))]


# Returns the source's folder.
def source_with(history, cars, versions):
    configurations = [["configuration", "slots"], *([f"c{at}", "engine"] for at in range(cars))]
    deliveries = [deliveries_header]
    for version, replaced in history(versions):
        deliveries.append([f"v{version}", "Acme", "engine", "f", "always", " ".join(f"v{n}" for n in replaced)])

    folder = f"{history.__name__}-{versions}"
    write_source(folder, configurations=configurations, deliveries=deliveries)
    return folder


for history, exit_code in [(oldest_first, 0), (newest_first, 0), (shuffled, 0), (two_newest, 1)]:
    # Both runs have a million pairs of a configuration and a delivery.
    _, few = timed_run("preview", source_with(history, 50_000, 20), exit_code=exit_code)
    _, many = timed_run("preview", source_with(history, 5_000, 200), exit_code=exit_code)
    assert many < 5 * few, f"{history.__name__}: {few:.2f} s with few versions, and {many:.2f} s with many"
