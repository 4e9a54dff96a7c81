// A supplier may rewrite a file while a run is reading it.
import sim
import server/scenarios { read_file, run_command, write_file }
import ../helpers
import ../model
import ./machine { append, files_in, only_group, with_example }

with scenarios

test "a file that changes during a run is never staged under its old digest" {
  with_example(() => {
    operation = each(1..=200)
    (outcome, change) = sim.pause_at_file_operation(
      operation,
      1m,
      () => run_command("stage small --out r1"),
      _ => write_file("small/f.bin", "new"),
    )

    if operation == 200 { expect change is none }  // So no operation was left out.
    if outcome.exit_code == 0 {
      group = only_group("r1")
      expect read_file("r1/{group.folder}/x/f.bin").map(text => helpers.digest(text))
        == group.files[0].sha256
    } else {
      expect outcome.exit_code == 2 and outcome.stderr.contains("changed")
      expect files_in("r1").is_empty()
    }
  })
}

// Rewrites small/f.bin at each point of a preview, which has to show it as it was or as it is, or
// else fail. The file is large enough to be read in pieces.
fn expect_one_version_previewed() {
  write_file("small/f.bin", "new".repeat(100_000))
  of_new = run_command("preview small")
  write_file("small/f.bin", "old".repeat(100_000))
  of_old = run_command("preview small")
  expect of_old.exit_code == 0 and of_new.exit_code == 0

  operation = each(1..=60)
  (outcome, change) = sim.pause_at_file_operation(
    operation,
    1m,
    () => run_command("preview small"),
    _ => write_file("small/f.bin", "new".repeat(100_000)),
  )

  if operation == 60 { expect change is none }  // So no operation was left out.
  expect outcome == of_old
    or outcome == of_new
    or (outcome.exit_code == 2 and outcome.stderr.contains("changed"))
}

test "a preview doesn't show a mix of a file's old and new bytes" {
  with_example(() => expect_one_version_previewed())
}

test "two rows that name one file don't preview two versions of it" {
  with_example(() => {
    append("small/configurations.csv", "van,y")
    append("small/deliveries.csv", "b,S,y,f.bin,always,")
    expect_one_version_previewed()
  })
}

// Counts the file operations of a preview whose deliveries name these files.
fn file_operations(uploads: [model.Upload]) -> Int {
  write_file("small/deliveries.csv", helpers.deliveries_header)
  for at, upload in uploads {
    write_file("small/{upload.path}", upload.contents)
    append("small/deliveries.csv", "d{at},S,s{at},{upload.path},always,")
  }

  start = sim.file_operations()
  expect run_command("preview small").exit_code == 1
  sim.file_operations() - start
}

type Uploads = List<model.Upload> where it.size <= 6

test "a preview reads a file once, whichever rows name it" (uploads: Uploads) {
  with_example(() => {
    expect file_operations(uploads) == file_operations(Set.of(uploads).keys())
  })
}
