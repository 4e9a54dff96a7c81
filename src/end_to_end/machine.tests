// The simulated machine that this folder's tests run the real main on, and ways to fill its disk
// and look at it.
import csv
import server/scenarios { CommandResult, read_file, run_command, write_file }
import ../helpers
import ../main
import ../releases { Release }

const example = embed "../../example/"
pub const january_preview: Str = embed "expected/january.out"

pub fn with_empty_disk(scene: fn()) { main.with_files([], scene) }

// The machine starts with the example's folders, and with small/, which has just one delivery.
pub fn with_example(scene: fn()) {
  main.with_files(example, () => {
    write_source("small", "configuration,slots\ncar,x\n", ["a,S,x,f.bin,always,"])
    write_file("small/f.bin", "old")
    scene()
  })
}

pub fn append(path: Str, row: Str) {
  text = read_file(path) else panic("the example has this file")
  write_file(path, "{text}{row}\n")
}

// Writes both sheets and the delivered files, each of which holds its own path. deliveries.csv has
// a `works_with` column if the rows have a cell for it.
pub fn write_source(folder: Str, configurations: Str, deliveries: [Str]) {
  text = deliveries.map(row => "{row}\n").join("")
  rows = csv.rows(text, ',')
  has_works_with = rows.any(cells => cells.size == 7)
  header = if has_works_with { helpers.works_with_header } else { helpers.deliveries_header }
  write_file("{folder}/configurations.csv", configurations)
  write_file("{folder}/deliveries.csv", header + text)
  for cells in rows {
    path = cells[3].trim()
    write_file("{folder}/{path}", "{path}\n")
  }
}

pub fn refusal(messages: [Text]) -> CommandResult {
  CommandResult { exit_code: 2, stderr: messages.map(message => "stager: {message}\n").join("") }
}

// Both commands have to refuse these arguments with just these messages, and stage nothing in r1/.
pub fn expect_refused(arguments: Str, messages: [Text]) {
  expect run_command("preview {arguments}") == refusal(messages)
  expect run_command("stage {arguments} --out r1") == refusal(messages)
  expect files_in("r1").is_empty()
}

// Returns the files below a folder, sorted by their paths inside it.
pub fn files_in(folder: Str) -> List<(Text, Text)> {
  var found = List<(Text, Text)>()
  for path, contents in scenarios.main_host().edit_disk(disk => copy disk.files) {
    if path.strip_prefix("{folder}/") is some(inside) {
      found.push((inside, contents.utf8_lossy()))
    }
  }

  found.sorted()
}

pub fn only_group(out: Str) -> releases.Group {
  groups = Release.decode(read_file("{out}/release.json") else panic("it was staged")).groups
  expect groups.size == 1
  groups[0]
}
