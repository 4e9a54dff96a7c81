// Writes a release into a new folder, which appears whole or not at all.
import csv
import file_trees
import system
import ./releases { Release }
import ./rules
import ./sources { Source }

const index_file = "index.csv"

// Leaving out `replace_target` is what keeps an earlier release from being overwritten.
fn tree_options() -> system.TreeOptions {
  system.TreeOptions { max_total_bytes: Size.largest(), max_entries: Size.largest(), mode: 0o666 }
}

pub fn stage(release: Release, source: Source, out: Path) {
  proved require rules.are_kept(release, source.cars, source.offers)

  file_trees.save_tree_with(out, tree_options(), tree => {
    for group in release.groups {
      for file in group.files {
        tree.add_file("{group.folder}/{file.slot}/{file.name}", add => source.read_file(file, add))
      }
    }

    tree.add_file(index_file, add => add(index(release)))
    tree.add_file(releases.record_file, add => add(release.encode()))
  })
}

// Says which folder each staged configuration takes.
fn index(release: Release) -> Text {
  var writer = csv.Writer.for_programs(',', line_ending: :lf)
  writer.write_row(["configuration", "folder"])
  for group in release.groups {
    for name in group.configurations { writer.write_row([name, group.folder]) }
  }

  writer.take_text()
}
