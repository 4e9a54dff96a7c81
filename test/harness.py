# How the scripts write a source and run the built program.
import csv
import os
import resource
import subprocess
from pathlib import Path

deliveries_header = ["delivery", "supplier", "slot", "file", "condition", "replaces"]


# Each sheet is a list of rows, with its header first. Each delivered file holds its own path.
def write_source(folder, **sheets):
    Path(folder).mkdir()
    for name, rows in sheets.items():
        with open(Path(folder, f"{name}.csv"), "w") as sheet:
            csv.writer(sheet, lineterminator="\n").writerows(rows)
    for path in {row[deliveries_header.index("file")] for row in sheets["deliveries"][1:]}:
        Path(folder, path).write_text(path)


# Returns what the program printed.
def run(*arguments, exit_code):
    done = subprocess.run([os.environ["PROGRAM"], *arguments], capture_output=True, text=True)
    assert done.returncode == exit_code, done.stderr
    return done.stdout


# Also returns the program's CPU time in seconds, which other scripts disturb less than the clock's.
def timed_run(*arguments, exit_code):
    start = sum(resource.getrusage(resource.RUSAGE_CHILDREN)[:2])
    printed = run(*arguments, exit_code=exit_code)
    return printed, sum(resource.getrusage(resource.RUSAGE_CHILDREN)[:2]) - start


# Returns each staged configuration with its folder, in the order of index.csv.
def read_index(release):
    with open(Path(release, "index.csv")) as index:
        return [(row["configuration"], row["folder"]) for row in csv.DictReader(index)]
