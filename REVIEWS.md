# Reviews

## 2027-01-08, after `--flat`

One bug was found, and it's about speed. No run staged a wrong file or lost data on valid input.

### Bug: a sheet with many option columns takes minutes
The input is 50,000 configurations with a yes-or-no column for each of 1,200 option codes, and one delivery for everyone. This writes it:

    import os
    rows, options = 50_000, 1_200
    os.mkdir("wide"); open("wide/x.hex", "w").write("x")
    open("wide/deliveries.csv", "w").write("delivery,supplier,slot,file,condition,replaces\nd,Acme,engine,x.hex,always,\n")
    with open("wide/configurations.csv", "w") as f:
        print("configuration", *(f"opt_{o:04}" for o in range(options)), "slots", sep=",", file=f)
        for r in range(rows): print(f"c{r}", *("no" if (r + o) % 7 else "yes" for o in range(options)), "engine", sep=",", file=f)

`preview wide` should take about 11 s, since that's what as many cells take with `rows, options = 1_200_000, 50`. A carmaker can have a thousand option codes, and this is neither of the two slow kinds of input that README.md names.

It took 117 s, and its answer was right. For 10 million cells, the time grows with the columns: 1.7 s with 50 options, 4.2 s with 250, 8.2 s with 500, 15 s with 1,000 and 29 s with 2,000.

### Gaps for the owner to decide
Each was seen, and none goes against SPEC.md, README.md or NOTES.md. Those that can send out a wrong file come first.
1. **A typo in a partner's slot turns `works_with` off.** sw-2 works with cal-2, whose slot is typed `Cal` for `cal`. Then sw-2 is staged with cal-1, and the exit code is 0. The only hint is "Unused delivery cal-2 (M): no configuration needs Cal".
2. **Some exceptions that exclude nobody are accepted.** `not market = JP or not market = US` and `always except market = JP and (market = US and heated)` both send the file to JP and US, with no warning.
3. **A mistyped value escapes an exception, unless options.csv names its option.** Markets typed as `JPN`, `"JP, KR"` or full-width `ＪＰ` all get a file labeled `always except market = JP`. Where the disk minds case, a sheet saved as `Options.csv` is ignored without a word, so `JPN` gets through then too.
4. **A sheet that's cut short can still be valid.** If the last row's `engine lights seats` ends after `lights`, with no line break, that configuration is staged without a seats file, and the exit code is 0.
5. **`--flat` stages names that another disk would take for one.** App.hex goes beside app.hex, as NOTES.md says, and so do the two Unicode spellings of é.hex. A copy to such a disk would lose one.
6. **A release in which a configuration is blocked hides a change to its files.** jp gets x in one release, is blocked in the second, and gets y in the third. The third preview only says "Was blocked, now ready".
7. **An empty file is staged with exit code 0.** The preview points it out, but a script wouldn't notice.
8. **`--out` may be inside a release that `--last` doesn't name.** `--out r1/sub` adds a folder to r1.

### What was tried, and held
- 1,500 generated pairs of months against a new model, in both layouts: the staged bytes, index.csv, `files` lines, clashes, gaps, overlaps, mismatches, changes and exit codes. About 7,400 `when` lines were exact, and where `and` would do they had no `or` and no spare test. A sample was fed back in as conditions. Options and values included keywords, quotes and commas.
- Sheets with a byte-order mark, CR LF, bare CR, ditto marks, a repeated header or no deliveries, and conditions nested 5,000 deep.
- Files named index.csv, `.git`, `CON`, as a slot is, or with commas, backslashes, odd spaces or 255 bytes, in both layouts. Paths with `..`, extra slashes, links, pipes and folders.
- A cut or empty release.json, `--last` and `--out` through links, a full or closed standard output, two runs into one folder, a kill and a rerun, a delivered file replaced during staging, and `--out` created meanwhile.
- 200,000 configurations through test/large.py, and with a condition that lists 20,000 values (3 s). 40,000 configurations with a delivery each took 23 s, about as README.md says.
