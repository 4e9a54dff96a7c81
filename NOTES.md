# Notes

## Rules that must always hold
1. A staged configuration has exactly one file in each slot that it needs, and no other file.
2. No vehicle gets a file whose condition it doesn't meet.
3. Overlapping deliveries block a configuration, unless one explicitly replaces the others.
4. Staged configurations share a folder exactly when their complete file sets are identical.
5. No configuration goes missing: each is either staged or reported as blocked. It's blocked exactly when it has a gap, an overlap or a mismatch, and the preview shows each one that it has.
6. What's staged is what that run previewed, byte for byte, and the preview leaves out no difference from the last release.
7. A release appears whole or not at all, and never overwrites anything. A preview writes nothing.
8. Where options.csv names an option, no run accepts a configuration with a value of it that isn't listed there.
9. Every `when` holds for just the configurations that it describes, among those that it picks from. It uses no option that has over 256 values in configurations.csv, counted over all of its rows. Where `=` and `in` tests of the other options, joined by `and`, would do, it's never left out or given an `or`, and has no test that could be dropped.
10. `works_with` is always enforced, and only ever blocks. If a staged configuration's delivery names any for another of its slots, one of those fills that slot, and no run accepts a `works_with` that leads from a slot that some configuration needs to one that none needs. A configuration that's still ready gets the same files, in a folder of the same name, as it would without the column.
11. `--flat` only changes where files lie in their set's folder, which is otherwise SLOT/FILE, and the `files` line, which gives the staged paths in either layout. No flat folder has two files whose names are the same, or differ only by case or by how an accent was typed.

## Other rules

### Sheets
- Sheets are UTF-8, with commas. A mistake in one, an unknown column in deliveries.csv or a delivered file that can't be read stops the whole run.
- A sheet that's cut short is accepted if what's left is valid. So a last row that ends partway through its `slots` can be staged without the rest.
- A name, a value, a column's name, a `slots` cell or any cell of options.csv can't have both a line feed and a comma, since that's how two rows look when stray quotes join them. It's refused on the line where its row starts. The check looks for a line feed, so stray quotes around a bare carriage return can still lose a row.
- Cells are trimmed, and any other kind of space inside one becomes a plain space, even in a configuration's name in index.csv. A file's path is trimmed at its ends, and otherwise taken as it's written. What's left can't have a tab or a line break.
- Only `replaces` and `works_with` may be blank, and a cell with nothing visible counts as blank where something is required. Names in `slots`, `replaces` and `works_with` are separated by spaces, commas or semicolons. A slot's name has only ASCII letters, digits, `_`, `-` and inner dots.
- Keywords ignore case. Options and values also ignore invisible characters and repeated spaces, and two configurations' names have to differ by more than those. Slots and deliveries are matched exactly, and so are configurations between releases. Two slots of one configuration can't differ only by case.
- An option's value in configurations.csv is refused if it's made only of the ditto marks `"` `'` `“` `”` `„` `″` `〃`, leaving aside spaces and invisible characters, even if options.csv lists it. `17"` and `-` are values, and so is any other way of writing "the same". A mark may still be a name, or be listed in options.csv or unbuilt.csv.
- options.csv may repeat a row, and can't name an option that configurations.csv lacks. Its other columns are ignored, as those of unbuilt.csv are. Reports take the spelling and order of values from configurations.csv.
- A name directly in the source folder that differs from options.csv only by case is refused before any sheet is read, even beside a real options.csv, and even if it's a folder's, a link's or a delivered file's. If there are several, the first in sorted order is reported. So the source folder has to be one that can be listed. Any other name, such as option.csv, isn't checked.
- A delivered file's path can't leave the source folder or go through a symbolic link. Only its bytes are copied, and not its permissions or times.

### Conditions
- `market = JP and market = US` and `market != JP or market != US` are refused, since each makes an exception exclude nobody. The second is only caught where two alternatives of one `or` are each just a `!=` or `not in` test of the same option, in parentheses or not, with no value in common. Others, such as `not market = JP or not market = US` and `market != JP or (heated or market != US)`, are taken as they're written.
- A second `except` without parentheses is refused. Inside single quotes, `''` is one quote.
- A condition may name both values of a yes-or-no option, even if the sheets list only one.

### Deliveries
- Two files are identical if they have the same slot, file name and bytes, whoever delivered them. Two deliveries of an identical file still overlap.
- A delivery can only replace another listed delivery for the same slot, and only does so where it applies itself. Replacement doesn't carry along a chain, and two deliveries that replace each other still overlap.
- `works_with` can only name listed deliveries for other slots. A row whose own slot no configuration needs may name any of those. A typo that spells another needed slot isn't caught. A named delivery that fits no configuration still rules out the unnamed ones for its slot, and is listed under `works with`.
- Only a delivery that `works_with` names will do, and not one that replaces it or has an identical file, even if those same files are staged for other configurations. A list only counts where its own delivery is chosen, and a replacement doesn't inherit it. A slot that the configuration doesn't need is no obstacle, and where the other slot has a gap or an overlap, only that is reported.

### The preview
- Each combination of overlapping deliveries has its own paragraph.
- A delivery that fits no configuration is pointed out, and blocks nothing. The empty deliveries, used or not, come after these and before the gaps and overlaps, in the sheet's order.
- A mismatch's `when` picks from the configurations that need both slots, and a changed file's from those that are ready in both releases. Any `when` has its tests and values in the order of configurations.csv. One that needs an `or` is left out if none with up to four alternatives is found.
- The last release is the one that `--last` names, and only its release.json is read. A configuration that was blocked there is shown as "now ready", with no files to compare.

### Staging
- A file set's folder has the same name in every release.
- `--out` can't exist yet or be inside the last release, and its parent folder has to exist. It isn't checked against releases that `--last` doesn't name. If every configuration is blocked, `stage` writes nothing and exits with 2.
- With `--flat`, two names that clash in a set that would be staged are refused with no preview, even if the files have the same bytes. Blocked configurations and replaced deliveries don't count. Each slot that repeats a name is reported with the first slot that has it in any spelling, and with one configuration, however many sets have that clash.
- A clash ignores case by Unicode's default rules, so Straße.hex clashes with STRASSE.hex, and the Turkish ı doesn't with I. Accents, spaces, invisible characters and full-width letters tell two names apart. Otherwise a file's name keeps its own spelling, so App.hex and app.hex make different sets.
- A name that can't be created, such as a slot's of over 255 bytes, passes the preview. `stage` then writes nothing, and exits with 2.
- A run that's killed can leave a `.partial-tree-of-NAME` folder beside `--out`, which the next run to that name removes.
