# stager

Stages suppliers' software and settings files for every vehicle configuration that you build. It evaluates the suppliers' conditions, describes their gaps and overlaps, previews the differences from the last release, and writes one folder for each distinct set of files.

    stet build
    tmp/main preview example/january
    tmp/main stage example/january --out tmp/release-1
    tmp/main preview example/february --last tmp/release-1
    tmp/main stage example/february --last tmp/release-1 --out tmp/release-2

`preview` writes nothing. `stage` prints the same preview, and then creates the `--out` folder, leaving out the blocked configurations. `--all` prints long lists in full. The exit code is 0 if every configuration is ready, 1 if some are blocked, and 2 if the command failed.

January's deliveries have two faults, which February's mend:

    Overlap in lights: 2 configurations blocked
      deliveries: lights-right (Lumen), lights-japan (Hikari)
      when: market = JP
      shared options: market = JP, drive = right
      configurations: jp-base, jp-comfort

    Gap in seats: 2 configurations blocked
      when: market in (US, CA)
      shared options: drive = left, heated_seats = yes
      configurations: us-comfort, ca-comfort

`when` picks out just these configurations from those that need the slot, so you can send it to a supplier as a condition. For a changed file, it picks them out from those that are ready in both releases.

## The source folder

**configurations.csv** lists what you build, and the slots that each needs. Every other column is an option.

    configuration,market,drive,heated_seats,slots
    de-base,DE,left,no,engine lights
    jp-comfort,JP,right,yes,engine lights seats

**deliveries.csv** lists the suppliers' files, by their paths inside the folder. Where several apply to a slot, one has to name all the others in `replaces`, or the configuration is blocked.

    delivery,supplier,slot,file,condition,replaces
    lights-right,Lumen,lights,lumen/right.cfg,drive = right,
    lights-japan,Hikari,lights,hikari/japan.cfg,market = JP,lights-right

**unbuilt.csv** is optional, and has the columns `option,value`. A condition may only name a value that no configuration has if it's listed here, so that a typo can't pass as a market that you don't build.

| A condition | Holds for |
|-|-|
| `always` | every configuration |
| `heated_seats` | those where this yes-or-no option is yes |
| `drive = left`, `drive != left` | those with, or without, the value |
| `market in (JP, 'South Korea')`, `market not in (US, CA)` | those with one, or none, of the values |
| `not A`, `A and B`, `A or B`, `A except B` | what they say, binding in that order, tightest first. Parentheses group |

For example, `drive = left and heated_seats except market in (US, CA)`. As usual in CSV, a cell with a comma goes in double quotes.

## A release

    set-2a9b747bbb45878c/engine/engine-1.hex    a folder for each group, with SLOT/FILE inside
    set-2a9b747bbb45878c/lights/left.cfg
    index.csv                                   each staged configuration's folder
    release.json                                the groups, each file's SHA-256, and who was blocked

## What's proved, and what isn't

Proved of the plan, given the parsed sheets:
- A group has one file for each slot that its configurations list, and no others. Each is from a delivery for that slot whose condition holds, and which names as replaced every other delivery that applies, while none of those names it.
- A configuration is blocked exactly when one of its slots has no such delivery. Every other one is in exactly one group.
- Configurations are in the same group exactly when their lists of files have the same slots, names and SHA-256 digests. The release record that's made from a plan has just those groups.

Proved of the whole program: `preview` writes no file, and `stage` only writes by the library's call that creates a whole folder, which it never asks to replace one.

Checked on every run: no two groups get the same folder name, and each file that's copied still has the digest that the same run previewed.

Only tested: reading the sheets (including that a slot is listed once, and that the slots' order doesn't matter), what a condition means, the report and its descriptions, the differences from the last release, and that the folders on disk match the plan. The tests compare staged releases with an independent model, and try kills, power cuts, failing disks and two runs at once.

## Size

A preview of 200,000 configurations, with 50 slots and 2,000 deliveries, took 7 s and 730 MB. Staging 100,000 small files took 7 s. Files are streamed, so one of 1 GB was staged in 13 MB of memory.
