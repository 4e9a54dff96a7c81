# stager

stager is a command for a carmaker's release team. Suppliers deliver software and settings files, and label each with a condition, such as "left-hand drive and heated seats, except in the US". You list the vehicle *configurations* that you build, and the *slots* in which each needs a file, such as engine, lights and seats.

stager works out which file goes in each slot, and shows you the result and how it differs from the last release. Then it *stages* the release, which means writing one folder for each distinct set of files. A configuration is *blocked*, and left out of the release, if it has any of these:

- In a *gap*, no delivery applies to one of its slots.
- In an *overlap*, several deliveries apply to a slot, and none replaces all the others.
- In a *mismatch*, it would get two files that don't work together.

## Preview and stage a release

The folder example/ has two months of deliveries. From the top of this project, build the program, which puts it in tmp/main, and preview January:

    stet build
    tmp/main preview example/january

A preview writes nothing. It begins with the folders that the release would have, such as this one:

    Folder set-2a9b747bbb45878c: 2 configurations
      files: engine/engine-1.hex, lights/left.cfg
      shared options: drive = left, heated_seats = no
      configurations: de-base, us-base

It ends with what needs your attention. January has an overlap and a gap:

    Overlap in lights: 2 configurations blocked
      deliveries: lights-right (Lumen), lights-japan (Hikari)
      when: market = JP
      shared options: market = JP, drive = right
      configurations: jp-base, jp-comfort

    Gap in seats: 2 configurations blocked
      when: market in (US, CA)
      shared options: drive = left, heated_seats = yes
      configurations: us-comfort, ca-comfort

    9 configurations: 5 ready in 3 folders, 4 blocked.
    No --last release was given, so nothing was compared.

The `when` line picks out just these configurations from those that need the slot, so you can send it to a supplier as a condition. Meanwhile, you can stage the five that are ready. `stage` prints the same preview, and then creates the `--out` folder, which mustn't exist yet:

    tmp/main stage example/january --out tmp/release-1

February's deliveries mend both problems, and bring a new engine file. Name the last release with `--last` to see what would change, and then stage the next one:

    tmp/main preview example/february --last tmp/release-1
    tmp/main stage example/february --last tmp/release-1 --out tmp/release-2

Each change has a paragraph like this one:

    Changed engine, engine-1.hex (b2c38758) -> engine-2.hex (cb556968): 2 configurations
      when: market = DE
      shared options: market = DE, drive = left
      configurations: de-base, de-comfort

Both commands shorten long lists, unless you add `--all`. They exit with 0 if every configuration is ready, with 1 if some are blocked, as in January, and with 2 if they fail.

## The source folder

A source folder holds the delivered files and two sheets, and may have two more that guard against typos.

**configurations.csv** lists what you build, and the slots that each needs. Every other column is an option.

    configuration,market,drive,heated_seats,slots
    de-base,DE,left,no,engine lights
    jp-comfort,JP,right,yes,engine lights seats

**deliveries.csv** lists the suppliers' files, by their paths inside the folder. Where several apply to a slot, one has to name all the others in `replaces`, or the configuration is blocked. The preview points out each delivery whose file has no bytes, since its upload may have failed, but it's staged like any other.

    delivery,supplier,slot,file,condition,replaces
    lights-right,Lumen,lights,lumen/right.cfg,drive = right,
    lights-japan,Hikari,lights,hikari/japan.cfg,market = JP,lights-right

### Conditions

| A condition | Holds for |
|-|-|
| `always` | every configuration |
| `heated_seats` | those where this yes-or-no option is yes |
| `drive = left`, `drive != left` | those with, or without, the value |
| `market in (JP, 'South Korea')`, `market not in (US, CA)` | those with one, or none, of the values |
| `not A`, `A and B`, `A or B`, `A except B` | what they say, binding in that order, tightest first. Parentheses group |

For example, `drive = left and heated_seats except market in (US, CA)`. As usual in CSV, a cell with a comma goes in double quotes.

### Files that only work together

deliveries.csv may also have a column **works_with**. A cell is blank, or names deliveries for other slots, from any row.

    delivery,supplier,slot,file,condition,replaces,works_with
    sw-1,Motorix,sw,sw-1.hex,always,,cal-1
    sw-2,Motorix,sw,sw-2.hex,engine = P20,sw-1,cal-2 cal-3
    cal-1,Motorix,cal,cal-1.cal,always,,
    cal-2,Motorix,cal,cal-2.cal,engine = P20 and market = DE,cal-1,
    cal-3,Tarato,cal,cal-3.cal,engine = P20 and market = JP,cal-1,

Each slot's delivery is chosen first, and `works_with` never changes that choice. Then, in each slot for which a chosen delivery names any, the configuration has to get one of those. So `cal-2 cal-3 gearbox-2` means cal-2 or cal-3, and also gearbox-2. Anything else is a mismatch, which blocks the configuration as a gap or an overlap does. Here the new calibrations miss two markets:

    Mismatch between sw and cal: 2 configurations blocked
      delivery: sw-2 (Motorix)
      works with: cal-2 (Motorix), cal-3 (Tarato)
      would get: cal-1 (Motorix)
      when: market in (US, CA) and engine = P20
      shared options: engine = P20
      configurations: us-20, ca-20

The rule goes one way. To keep cal-2 from going out with other software, name sw-2 in its row too.

### Guarding against typos

**unbuilt.csv** is optional, and has the columns `option,value`. A condition may only name a value that no configuration has if it's listed here or in options.csv, so that a typo can't pass as a market that you don't build.

**options.csv** is optional too, and has the same columns. For each option that it names, it lists all the allowed values, and any other in configurations.csv or unbuilt.csv is refused. Options that it doesn't name are unchecked, so without these rows a car typed as `JPN` would get a file labeled `always except market = JP`.

    option,value
    market,DE
    market,JP

stager also refuses some other slips that could send out a wrong file, such as a ditto mark in place of an option's value, or the condition `market != JP or market != US`, which excludes nobody. It then says where the slip is, and writes nothing. [NOTES.md](NOTES.md) has the exact rules, and says which slips get through.

## A release

A release has a folder for each set of files, and two lists. Look a configuration up in index.csv to find its folder.

    set-2a9b747bbb45878c/engine/engine-1.hex    a folder for each set, with SLOT/FILE inside
    set-2a9b747bbb45878c/lights/left.cfg
    index.csv                                   each staged configuration's folder
    release.json                                the sets, each file's SHA-256, and who was blocked

For a flashing station that only loads the files directly in its folder, give `--flat` to `preview` and `stage`. Each file is then staged as FOLDER/FILE, and the preview's `files` line shows it that way, still in the order of the slots.

    set-2a9b747bbb45878c/engine-1.hex
    set-2a9b747bbb45878c/left.cfg

The folders' names, index.csv, release.json and the rest of the preview are the same either way. `--last` may name a release with either layout, and the layout alone isn't a change.

A flat folder can't hold two files of one name, and a station's disk may take App.hex and app.hex for one. If a set has such names, both commands list them and stop. Rename one of the files, or leave out `--flat`.

## What's proved, and what's only tested

A rule that's proved holds for every input, and one that's tested has held for the inputs that were tried. The proofs are about runs that don't crash or run out of memory, and they take the claims of Stet's libraries as given.

### Proved

These rules are proved of reading the source:
- If a sheet is accepted, it gives as many configurations, or deliveries, as it has rows that aren't blank. Rows are counted as in CSV, where a quoted cell can span lines.
- No two configurations have one name. Each has at least one slot, and none twice.
- Where allowed values were read for an option, every configuration has one of them. Reading them from options.csv is only tested, and so is checking unbuilt.csv against them.
- A delivery's name, supplier, slot, file, condition, `replaces` and `works_with` all come from one row. Its file's SHA-256 digest is asked for by that row's path, and working it out is only tested.
- No accepted `works_with` leads from a slot that some configuration needs to one that none needs.

These are proved of every release that's previewed or staged, once the sheets have been read:
- A staged configuration has exactly one file for each slot that it needs, and no others. Each is from the slot's *chosen* delivery. That's one for the slot whose condition holds, and which names in `replaces` every other such delivery, while none of those names it.
- A configuration is blocked exactly when one of its slots has no chosen delivery, or it has a mismatch. Every other one is given exactly one folder, and the release lists no other name.
- Each slot with no chosen delivery is found as one gap or overlap, and no other slot is. No delivery applies in a gap, and an overlap names just those that apply.
- A mismatch is found exactly where one chosen delivery's `works_with` names deliveries for another's slot, but not that other one. That holds even if a third slot has a gap or an overlap.
- If a staged configuration's delivery names any in `works_with` for another of its slots, one of those fills that slot.
- Without `works_with`, each staged configuration would still be staged, with the same files in a folder of the same name.
- Staged configurations share a folder exactly when their files have the same slots, names and SHA-256 digests, in whatever order they listed their slots.
- With `--last`, every difference from that release's record is found, and no false one. A difference is a move between not listed, blocked and ready, or a file that's added, removed or changed. Files are only compared for a configuration that's ready in both releases.

These are proved of the search for a `when`, given the configurations to describe and those to pick them from:
- The tests that it finds pick out just those configurations.
- If `=` and `in` tests joined by `and` can do that, it finds a condition with no `or`. That leaves aside options with over 256 values in configurations.csv.

These are proved of what's written:
- `preview` writes no file. `stage` only writes by asking Stet's library to create a whole folder, and never asks it to replace one.
- The release that's staged is one whose preview that run has printed, and `stage` doesn't succeed without saving it.
- Every set's files are added to the release as FOLDER/SLOT/FILE, or with `--flat` as FOLDER/FILE. Nothing else is added but index.csv and release.json. The preview is asked to show the same layout.
- With `--flat`, no release is staged in which a set has two files whose names are the same once their case is folded and their accents are written in one way. That check refuses nothing else. That this folding matches just the names that differ by case, or by how an accent was typed, is only tested.
- The text made for index.csv reads back as its header and one row for each staged configuration, with its own folder, whatever commas or quotes the names have.

### Checked on every run

The program stops if a file that it copies no longer has the digest that it previewed, or if the last release's record lists a configuration twice, or a slot twice in one set. It also stops if two sets would get the same folder name, or if its two passes over deliveries.csv disagree on a delivery's slot.

### Only tested

- **Most of reading the sheets is only tested.** Tests check that valid input is accepted, that cells are matched to their columns and lists are split into names, and that a configuration gets its own row's name, options and slots. They also check which spellings count as one name, and that a condition's text is given the right meaning.
- **So are the exit codes, the messages and the other refusals.** Those refusals catch two deliveries with one name, a wrong name in `replaces` or `works_with`, stray quotes, ditto marks, exceptions that exclude nobody, and a name that differs from options.csv only by case.
- **The preview's text is only tested.** Tests check that it shows every folder, difference, gap, overlap and mismatch that was found, in order and with the right counts, shared options and `works with` lists. They check that it points out unused and empty deliveries, that a `files` line gives the staged paths, and that `--flat` changes no other line, folder name or list.
- **The rest of `when` is only tested.** Tests check that the search is given the right configurations, and that its answer is written out correctly, uses no option with over 256 values, and has no part to spare where it needs no `or`.
- **The bytes on the disk are only tested.** Tests check that a digest covers all of the right file, and that a preview shows just one version of a file that's rewritten meanwhile. They check that the right bytes are staged, that release.json reads back, and that a release appears whole or not at all.

The tests compare staged releases, and the printed previews of two generated months, with an independent model. They also try kills, power cuts, failing disks and two runs at once.

To check all of this, run `stet prove --thorough` and `stet test --thorough --scripts`. A module's tests are beside it in src/, those of the whole command are in src/end_to_end/, and the scripts in test/ run the built program.

## Size

A preview of 200,000 configurations, with 50 slots and 2,000 deliveries, took 7 s and 730 MB, and one where every delivery has a `works_with` took 5 to 10 s. A wide sheet takes about as long as a narrow one with as many cells: 50,000 configurations with 1,200 options took 6 s and 1 GB, and 1,200,000 with 50 took 7 s. Staging 100,000 small files took 7 s. Files are streamed, so one of 1 GB was staged in 13 MB of memory.

Three kinds of input are much slower:
- Each configuration is tested against all of its slots' deliveries, so 40,000 configurations with a delivery each took 25 s.
- Old versions that stay in the sheet are slow. With 50 slots, each with 40 `always` deliveries that replace the earlier ones, previewing 200,000 configurations took 44 s.
- Each gap, overlap, mismatch or change is described by a search of the whole fleet. So 100,000 configurations took a minute with 95,000 different overlaps, and 14 s with 62,000 different mismatches.

Two kinds take much more memory:
- With a folder for nearly every configuration, 50,000 configurations with 50 slots took 1 GB.
- Every mismatch of every configuration is kept in memory, so 20,000 configurations whose 50 deliveries all rule each other out took 1.9 GB.
