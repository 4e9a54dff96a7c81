// Writes a release into a new folder, which appears whole or not at all.
import csv
import file_trees { TreeWriter }
import system
import ./deliveries { File }
import ./layouts { Layout }
import ./releases { Release }
import ./rules
import ./sources { Source }

const index_file = "index.csv"

// Leaving out `replace_target` is what keeps an earlier release from being overwritten.
fn tree_options() -> system.TreeOptions {
  system.TreeOptions { max_total_bytes: Size.largest(), max_entries: Size.largest(), mode: 0o666 }
}

pub fn stage(release: Release, source: Source, layout: Layout, out: Path) {
  proved require rules.are_kept(release, source.fleet, source.catalog)

  // No slot's file takes the place of another's.
  proved require if layout is :flat { not layouts.repeats_a_name(release) }

  // Nothing is added but the two lists, and the groups' files where the layout puts them.
  claim before TreeWriter.add_file(_, path, _, _) {
    path == index_file or path == releases.record_file or any group in release.groups {
      any file in group.files { path == "{group.folder}/{layout.path_of(file)}" }
    }
  }

  claim if succeeds {
    fill(release: release, layout: layout) returned _ and file_trees.save_tree_with(out) returned _
  }

  file_trees.save_tree_with(out, tree_options(), tree => fill(edit tree, release, source, layout))
}

fn fill(edit tree: TreeWriter, release: Release, source: Source, layout: Layout) {
  claim if succeeds {
    every group in release.groups {
      every file in group.files {
        add_delivered(folder: group.folder, file: file, layout: layout) returned _
      }
    }
  }

  // What's saved as index.csv is this release's index.
  claim before add_text(_, path, text) {
    if path == index_file { is_index_of(csv.rows(text, ','), release) }
  }

  claim if succeeds { add_text(path: index_file) returned _ }

  for group in release.groups {
    for file in group.files { add_delivered(edit tree, group.folder, file, source, layout) }
  }

  add_text(edit tree, index_file, to_csv(index(release)))
  add_text(edit tree, releases.record_file, release.encode())
}

fn add_delivered(edit tree: TreeWriter, folder: Str, file: File, source: Source, layout: Layout) {
  claim if succeeds {
    TreeWriter.add_file(name: "{folder}/{layout.path_of(file)}") returned _
  }

  claim before Source.read_file(_, copied, _) { copied == file }

  // So a file whose digest no longer matches can't be kept.
  claim if succeeds { Source.read_file returned _ }

  tree.add_file("{folder}/{layout.path_of(file)}", add => source.read_file(file, add))
}

fn add_text(edit tree: TreeWriter, path: Str, text: Str) {
  claim if succeeds { TreeWriter.add_file(name: path) returned _ }

  tree.add_file(path, add => add(text))
}

// Below the header, there's a row for each member of each group, with that group's folder, and no
// other row.
spec fn is_index_of(rows: [List<Text>], release: Release) -> Bool {
  rows.size == 1 + release.groups.sum(group => group.configurations.size)
    and rows[0] == ["configuration", "folder"]
    and every group in release.groups {
      every name in group.configurations { rows[1..].has([name, group.folder]) }
    }
    and every row in rows[1..] {
      row.size == 2 and any group in release.groups {
        group.configurations.has(row[0]) and row[1] == group.folder
      }
    }
}

// Says which folder each staged configuration takes.
fn index(release: Release) -> List<List<Text>> {
  claim is_index_of(result, release)

  var rows: List<List<Text>> = [["configuration", "folder"]]
  for group in release.groups {
    for name in group.configurations { rows.push([name, group.folder]) }
  }

  rows
}

fn to_csv(rows: [List<Text>]) -> Text {
  proved require csv.has_valid_row_sizes(rows)

  // No comma or quote in a name can shift a cell.
  claim csv.rows(result, ',') == rows

  var writer = csv.Writer.for_programs(',', line_ending: :lf)
  for at, row in rows {
    // The text so far reads back as the rows so far.
    invariant csv.is_written_table(writer.pending_text(), rows[..at], ',', false)

    spec before = writer.pending_text()
    writer.write_row(row)
    proof csv.written_table_grows(writer.pending_text(), before, rows, at, writer)
  }

  proof csv.written_table_reads_back(writer.pending_text(), rows, ',', false)
  writer.take_text()
}
