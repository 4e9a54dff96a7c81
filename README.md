# stager

Stages suppliers' software and settings files for every vehicle configuration that you build. It evaluates the suppliers' conditions, describes their gaps, overlaps and mismatches, previews the differences from the last release, and writes one folder for each distinct set of files.

    stet build
    tmp/main preview example/january
    tmp/main stage example/january --out tmp/release-1
    tmp/main preview example/february --last tmp/release-1
    tmp/main stage example/february --last tmp/release-1 --out tmp/release-2

`preview` writes nothing. `stage` prints the same preview, and then creates the `--out` folder, leaving out the blocked configurations. `--all` prints long lists in full, and `--flat` leaves out the slots' folders (see "A release"). The exit code is 0 if every configuration is ready, 1 if some are blocked, and 2 if the command failed.

January's deliveries have two faults, which February's mend:

    Overlap in lights: 2 configurations blocked
      deliveries: lights-right (Lumen), lights-japan (Hikari)
      when: market = JP
      shared options: market = JP, drive = right
      configurations: jp-base, jp-comfort

    Gap in seats: 2 configurations blocked
      when: market in (US, CA)
      shared options: drive = left, heated_seats = yes
      configurations: us-comfort, ca-comfort

`when` picks out just these configurations from those that need the slot, so you can send it to a supplier as a condition. For a mismatch, it picks them out from those that need both slots, and for a changed file, from those that are ready in both releases. If `=` and `in` tests joined by `and` can do that, it's such a condition, with no test to spare. An option isn't used if your configurations have over 256 values of it. Values that only options.csv or unbuilt.csv lists don't count.

## The source folder

**configurations.csv** lists what you build, and the slots that each needs. Every other column is an option.

    configuration,market,drive,heated_seats,slots
    de-base,DE,left,no,engine lights
    jp-comfort,JP,right,yes,engine lights seats

A ditto mark would count as a value of its own, so an option's value here is refused if it's made only of the marks `"` `'` `“` `”` `„` `″` `〃`, leaving aside spaces and invisible characters. That holds even if options.csv lists it. `17"` and `-` are values, and so is any other way of writing "the same".

**deliveries.csv** lists the suppliers' files, by their paths inside the folder. Where several apply to a slot, one has to name all the others in `replaces`, or the configuration is blocked. The preview points out each delivery whose file has no bytes, since its upload may have failed, but it's staged like any other.

    delivery,supplier,slot,file,condition,replaces
    lights-right,Lumen,lights,lumen/right.cfg,drive = right,
    lights-japan,Hikari,lights,hikari/japan.cfg,market = JP,lights-right

deliveries.csv may also have a column **works_with**, for files that only work together. A cell is blank, or names deliveries for other slots, from any row. A name that isn't listed, or that's for the row's own slot, is refused.

    delivery,supplier,slot,file,condition,replaces,works_with
    sw-1,Motorix,sw,sw-1.hex,always,,cal-1
    sw-2,Motorix,sw,sw-2.hex,engine = P20,sw-1,cal-2 cal-3
    cal-1,Motorix,cal,cal-1.cal,always,,
    cal-2,Motorix,cal,cal-2.cal,engine = P20 and market = DE,cal-1,
    cal-3,Tarato,cal,cal-3.cal,engine = P20 and market = JP,cal-1,

Each slot's delivery is chosen first, and `works_with` never changes that choice. Then, in each slot for which a chosen delivery names any, the configuration has to get one of those. So `cal-2 cal-3 gearbox-2` means cal-2 or cal-3, and also gearbox-2. Anything else is a mismatch, which blocks the configuration as a gap or an overlap does. Here the new calibrations miss two markets:

    Mismatch between sw and cal: 2 configurations blocked
      delivery: sw-2 (Motorix)
      works with: cal-2 (Motorix), cal-3 (Tarato)
      would get: cal-1 (Motorix)
      when: market in (US, CA) and engine = P20
      shared options: engine = P20
      configurations: us-20, ca-20

- Only a named delivery will do, and not one that replaces it or has an identical file.
- A list only counts where its own delivery is chosen, and a replacement doesn't inherit it.
- It goes one way. To keep cal-2 from going out with other software, name sw-2 in its row too.
- A slot that the configuration doesn't need is no obstacle. Where the other slot has a gap or an overlap, only that is reported.
- Naming a delivery for a slot that *no* configuration needs is refused, so that typing `Cal` for `cal` can't turn the check off. The exception is a row whose own slot no configuration needs either, such as next year's module. A named delivery needn't fit any configuration, and a typo that spells another needed slot can't be caught.

**unbuilt.csv** is optional, and has the columns `option,value`. A condition may only name a value that no configuration has if it's listed here or in options.csv, so that a typo can't pass as a market that you don't build.

**options.csv** is optional too, and has the same columns. For each option that it names, it lists all the allowed values, and any other in configurations.csv or unbuilt.csv is refused. Options that it doesn't name are unchecked, so without these rows a car typed as `JPN` would get a file labeled `always except market = JP`.

    option,value
    market,DE
    market,JP

A source folder that directly holds a name that differs from `options.csv` only by case, such as `Options.csv`, is refused, even beside a real options.csv. Any other name, such as `option.csv`, and any in a subfolder, isn't checked.

| A condition | Holds for |
|-|-|
| `always` | every configuration |
| `heated_seats` | those where this yes-or-no option is yes |
| `drive = left`, `drive != left` | those with, or without, the value |
| `market in (JP, 'South Korea')`, `market not in (US, CA)` | those with one, or none, of the values |
| `not A`, `A and B`, `A or B`, `A except B` | what they say, binding in that order, tightest first. Parentheses group |

For example, `drive = left and heated_seats except market in (US, CA)`. As usual in CSV, a cell with a comma goes in double quotes.

Two slips that make an exception exclude nobody are refused. One is `market = JP and market = US`, for which write `market in (JP, US)`. The other is `market != JP or market != US`, for which write `market not in (JP, US)`. That's only caught where two alternatives of one `or` are each just a `!=` or `not in` test of the same option, with no value in common. Other exceptions that exclude nobody, such as `not market = JP or not market = US`, are taken as they're written.

## A release

    set-2a9b747bbb45878c/engine/engine-1.hex    a folder for each group, with SLOT/FILE inside
    set-2a9b747bbb45878c/lights/left.cfg
    index.csv                                   each staged configuration's folder
    release.json                                the groups, each file's SHA-256, and who was blocked

For a flashing station that only loads the files directly in its folder, give `--flat` to `preview` and `stage`. Each file is then staged as FOLDER/FILE, and the preview's `files` line shows it that way, still in the order of the slots.

    set-2a9b747bbb45878c/engine-1.hex
    set-2a9b747bbb45878c/left.cfg

The folders' names, index.csv, release.json and the rest of the preview are the same either way. `--last` may name a release with either layout, and the layout alone isn't a change.

A flat folder can't hold two files of one name. So if two slots of a set have such files, even with the same bytes, both commands list the clashes, write nothing and exit with 2. Rename one of the files, or leave out `--flat`.

    stager: --flat needs different file names, but engine and lights both get app.hex in de-base

A station's disk may ignore case, so names also clash if they differ only by case, or by whether an accent was typed as one character with its letter or as two. Case goes by Unicode's default rules, so Straße.hex clashes with STRASSE.hex, and the Turkish ı doesn't with I. e.hex and é.hex differ, as do names that differ in any other way. This is only about clashes: each file is staged under its own spelling, and App.hex and app.hex make different sets.

    stager: --flat needs different file names, but engine gets App.hex and lights gets app.hex in de

## What's proved, and what isn't

Proved of reading the source:
- If a sheet is accepted, it gives as many configurations, or deliveries, as it has rows that aren't blank. Rows are counted as in CSV, where a quoted cell can span lines.
- No two configurations have one name. Each has at least one slot, and none twice.
- Where allowed values were read for an option, every configuration has one of them. Reading them from options.csv is only tested, and so is checking unbuilt.csv against them.
- A delivery's name, supplier, slot, file, condition, `replaces` and `works_with` all come from one row. Its file's SHA-256 digest is asked for by that row's path, and working it out is only tested.
- No accepted `works_with` leads from a slot that some configuration needs to one that none needs.

Proved of every release that's previewed or staged, given the parsed sheets:
- A staged configuration has exactly one file for each slot that it needs, and no others. Each is from the slot's *chosen* delivery. That's one for the slot whose condition holds, and which names in `replaces` every other such delivery, while none of those names it.
- A configuration is blocked exactly when one of its slots has no chosen delivery, or it has a mismatch. Every other one is given exactly one folder, and the release lists no other name.
- Each slot with no chosen delivery is found as one gap or overlap, and no other slot is. No delivery applies in a gap, and an overlap names just those that apply.
- A mismatch is found exactly where one chosen delivery's `works_with` names deliveries for another's slot, but not that other one. That holds even if a third slot has a gap or an overlap.
- If a staged configuration's delivery names any in `works_with` for another of its slots, one of those fills that slot.
- Without `works_with`, each staged configuration would still be staged, with the same files in a folder of the same name.
- Staged configurations share a folder exactly when their files have the same slots, names and SHA-256 digests, in whatever order they listed their slots.
- With `--last`, every difference from that release's record is found, and no false one. A difference is a move between not listed, blocked and ready, or a file that's added, removed or changed. Files are only compared for a configuration that's ready in both releases.

Proved of the search for a `when`, given the configurations to describe and those to pick them from:
- The tests that it finds pick out just those configurations.
- If `=` and `in` tests joined by `and` can do that, it finds a condition with no `or`. That leaves aside options with over 256 values in configurations.csv.

Proved of what's written:
- `preview` writes no file. `stage` only writes by asking Stet's library to create a whole folder, and never asks it to replace one.
- The release that's staged is one whose preview that run has printed, and `stage` doesn't succeed without saving it.
- Every set's files are added to the release as FOLDER/SLOT/FILE, or with `--flat` as FOLDER/FILE. Nothing else is added but index.csv and release.json. The preview is asked to show the same layout.
- With `--flat`, no release is staged in which a set has two files whose names are the same once their case is folded and their accents are written in one way. That check refuses nothing else. That this folding matches just the names that differ by case, or by how an accent was typed, is only tested.
- The text made for index.csv reads back as its header and one row for each staged configuration, with its own folder, whatever commas or quotes the names have.

The proofs are about calls that don't crash or run out of memory, and they take the claims of Stet's libraries as given.

Checked on every run: both passes over deliveries.csv give a delivery the same slot, no two sets get the same folder name, each file that's copied still has the digest that the same run previewed, and the last release's record lists no configuration twice, and no slot twice in a set.

Only tested, which is where the proofs stop:
- That valid input is accepted, and the exit codes.
- Refusing a name that differs from options.csv only by case.
- The rest of reading the sheets: matching cells to columns, splitting lists of names, giving a configuration its row's name, options and slots, refusing two deliveries with one name or a wrong name in `replaces` or `works_with`, noticing stray quotes and ditto marks, deciding which spellings are one name, refusing exceptions that exclude nobody, and turning a condition's text into its meaning.
- That a digest is that of the right file and covers all of its bytes, and that a preview shows just one version of a file that's rewritten meanwhile.
- That the printed preview shows all the folders, differences, gaps, overlaps and mismatches that were found.
- The preview's order, counts, `works with` lists, shared options, and unused and empty deliveries.
- That a `files` line gives the staged paths, that `--flat` changes no other line, folder name or list, and the messages about clashing names.
- The rest of `when`: which configurations the search is given, writing its tests as text, leaving out options with over 256 values, and that no test could be dropped.
- Writing release.json and reading it back.
- That the right bytes reach the disk, and that a release appears whole or not at all.

The tests compare staged releases, and the printed previews of two generated months, with an independent model. They also try kills, power cuts, failing disks and two runs at once.

## Size

A preview of 200,000 configurations, with 50 slots and 2,000 deliveries, took 7 s and 730 MB, and one where every delivery has a `works_with` took 5 to 10 s. A wide sheet takes about as long as a narrow one with as many cells: 50,000 configurations with 1,200 options took 6 s and 1 GB, and 1,200,000 with 50 took 7 s. Staging 100,000 small files took 7 s. Files are streamed, so one of 1 GB was staged in 13 MB of memory.

Two kinds of input are much slower. Each configuration is tested against all of its slots' deliveries, so 40,000 configurations with a delivery each took 25 s. And each gap, overlap, mismatch or change is described by a search of the whole fleet, so 100,000 configurations with 95,000 different overlaps took a minute, and with 62,000 different mismatches 14 s. Every mismatch of every configuration is kept in memory, so 20,000 configurations whose 50 deliveries all rule each other out took 1.9 GB.
