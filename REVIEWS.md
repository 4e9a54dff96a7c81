# Reviews

## 2027-01-08, after `--flat`

One bug was found, and it's about speed. No run staged a wrong file or lost data on valid input.

### Bug: a sheet with many option columns takes minutes
The input is 50,000 configurations with a yes-or-no column for each of 1,200 option codes, and one delivery for everyone. This writes it:

    import os
    rows, options = 50_000, 1_200
    os.mkdir("wide"); open("wide/x.hex", "w").write("x")
    open("wide/deliveries.csv", "w").write("delivery,supplier,slot,file,condition,replaces\nd,Acme,engine,x.hex,always,\n")
    with open("wide/configurations.csv", "w") as f:
        print("configuration", *(f"opt_{o:04}" for o in range(options)), "slots", sep=",", file=f)
        for r in range(rows): print(f"c{r}", *("no" if (r + o) % 7 else "yes" for o in range(options)), "engine", sep=",", file=f)

`preview wide` should take about 11 s, since that's what as many cells take with `rows, options = 1_200_000, 50`. A carmaker can have a thousand option codes, and this is neither of the two slow kinds of input that README.md names.

It took 117 s, and its answer was right. For 10 million cells, the time grows with the columns: 1.7 s with 50 options, 4.2 s with 250, 8.2 s with 500, 15 s with 1,000 and 29 s with 2,000.

### Gaps for the owner to decide
Each was seen, and none goes against SPEC.md, README.md or NOTES.md. Those that can send out a wrong file come first.
1. **A typo in a partner's slot turns `works_with` off.** sw-2 works with cal-2, whose slot is typed `Cal` for `cal`. Then sw-2 is staged with cal-1, and the exit code is 0. The only hint is "Unused delivery cal-2 (M): no configuration needs Cal".
2. **Some exceptions that exclude nobody are accepted.** `not market = JP or not market = US` and `always except market = JP and (market = US and heated)` both send the file to JP and US, with no warning.
3. **A mistyped value escapes an exception, unless options.csv names its option.** Markets typed as `JPN`, `"JP, KR"` or full-width `ＪＰ` all get a file labeled `always except market = JP`. Where the disk minds case, a sheet saved as `Options.csv` is ignored without a word, so `JPN` gets through then too.
4. **A sheet that's cut short can still be valid.** If the last row's `engine lights seats` ends after `lights`, with no line break, that configuration is staged without a seats file, and the exit code is 0.
5. **`--flat` stages names that another disk would take for one.** App.hex goes beside app.hex, as NOTES.md says, and so do the two Unicode spellings of é.hex. A copy to such a disk would lose one.
6. **A release in which a configuration is blocked hides a change to its files.** jp gets x in one release, is blocked in the second, and gets y in the third. The third preview only says "Was blocked, now ready".
7. **An empty file is staged with exit code 0.** The preview points it out, but a script wouldn't notice.
8. **`--out` may be inside a release that `--last` doesn't name.** `--out r1/sub` adds a folder to r1.

### What was tried, and held
- 1,500 generated pairs of months against a new model, in both layouts: the staged bytes, index.csv, `files` lines, clashes, gaps, overlaps, mismatches, changes and exit codes. About 7,400 `when` lines were exact, and where `and` would do they had no `or` and no spare test. A sample was fed back in as conditions. Options and values included keywords, quotes and commas.
- Sheets with a byte-order mark, CR LF, bare CR, ditto marks, a repeated header or no deliveries, and conditions nested 5,000 deep.
- Files named index.csv, `.git`, `CON`, as a slot is, or with commas, backslashes, odd spaces or 255 bytes, in both layouts. Paths with `..`, extra slashes, links, pipes and folders.
- A cut or empty release.json, `--last` and `--out` through links, a full or closed standard output, two runs into one folder, a kill and a rerun, a delivered file replaced during staging, and `--out` created meanwhile.
- 200,000 configurations through test/large.py, and with a condition that lists 20,000 values (3 s). 40,000 configurations with a delivery each took 23 s, about as README.md says.

## 2027-01-08, a second look

No new bug was found. The code is as it was in the review above, so that bug and those gaps are still open.

### More gaps for the owner to decide
Each was seen. Those that can send out a wrong file come first.

9. **A ditto mark that a spreadsheet saved is taken as a value.** A `"` typed in a cell is saved as `""""`, which isn't a stray quote. With the rows `jp1,JP,engine` and `jp2,"""",engine`, jp2's market is `"`, and it gets a file labeled `always except market = JP`. So does a market of `〃`, and `TÜRKİYE` escapes `except market = Türkiye`. As in gap 3, options.csv is the only guard.
10. **Two codes that differ only by case are one value, even if options.csv lists both.** With the packs `Ab` and `AB`, a file labeled `pack = Ab` goes to both. The exit code is 0, and the preview says that both have `pack = Ab`.
11. **A path is trimmed, though NOTES.md says that it's taken as it's written.** If the source has both `x.hex` and ` x.hex`, a row that names `" x.hex"` stages the other file, with exit code 0. A test expects the trimming, so NOTES.md may be what needs to change.
12. **Stray quotes around a bare CR still lose a row.** In `configuration,market,slots\nde,DE,engine\nfr,",engine\rjp,",engine\n`, jp is neither ready nor blocked, and the exit code is 0. That takes mixed line endings, since a bare CR outside quotes is refused.
13. **An invisible character in a configuration's name hides a change to its files.** jp-base gets x.hex in one release. In the next, its name ends in a zero-width space, and it gets y.hex. The preview shows jp-base both as "now ready" and as "now not listed", and no changed file. Within one sheet, those would be one name.
14. **A file that was patched by hand in the last release goes unnoticed,** since only release.json is read. The next preview says "0 changed", though the new release wouldn't have the patch.
15. **Three more kinds of input cost more than README.md's "Size" suggests.**
    - Many conditions on a wide sheet. One configuration with 1,200 options named like `Anhängerkupplung_0001`, and 40,000 deliveries that each test 10 of them, took 70 s. It took 49 s with names like `trailer hitch 0001`, 9 s with `Anhaengerkupplung_0001`, and 8 s with 120 options. Try this too when the bug above is fixed, since it needs just one row.
    - Old versions that stay in the sheet. 200,000 configurations with 50 slots and 2,000 deliveries took 40 s where each slot's 40 deliveries are all `always` and replace the earlier ones. It took 4.5 s where just one applies.
    - A folder for nearly every configuration. Previewing 200,000 of those with 50 slots took 4.2 GB, where README.md gives 730 MB for as many.

### What was tried, and held
- 400 generated pairs of months against the builds from just before `--flat` (b002223) and from the first README (9be2e7e). All three staged the same bytes, and the first one's releases work as `--last`. The previews were the same as before `--flat`.
- Nearly every printable Unicode character, in configurations' names and file names, through `stage --flat` and back through `--last`. Each `files` line gave the staged name.
- A release of 1.2 million files with 200-byte names (50 s on a RAM disk), and its 430 MB release.json as `--last`. A file of over 4 GiB, and files that start or end with long runs of zeros.
- Ctrl-C, SIGTERM, SIGHUP and a limit on file size during staging, none of which left a release. A limit of 20 open files, and a full or closed standard error.
- A source whose link was switched to another month during the run, a file rewritten between two rows that name it, and a release inside the source as the next one's supplier.
- `--out` and `--last` with `..`, links, shell characters, 255 bytes or bytes that aren't UTF-8, and in a team's folder, whose group and permissions were kept. A release.json with parts missing or edited.
- Sheets with no options, inch marks, `#`, Latin-1 or trailing NULs, and an options.csv that's empty or a dead link. Each was read rightly or refused.
- Months in which every file changes. 400 changes among 200,000 configurations took 14 s, and 800 among 100,000 with 200 options took 64 s, which is a slow kind that README.md names. 50 gaps among 50,000 configurations with 200 rare options took 7 s.
