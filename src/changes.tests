import ./helpers { digest }
import ./releases { Group }

fn file(slot: Str, contents: Str = "one") -> File {
  File { slot, name: "f.bin", sha256: digest(contents) }
}

fn group(configurations: [Text], files: [File]) -> Group {
  Group { folder: "set", configurations, files }
}

test "a file that's added, removed, renamed or has new bytes is a change" {
  renamed = File { ..file("x"), name: "g.bin" }
  last = Release { groups: [group(["a", "b", "c", "d"], [file("x"), file("y")])], blocked: [] }
  next = Release {
    groups: [
      group(["d"], [file("x"), file("z")]),
      group(["c"], [renamed, file("y", "two")]),
      group(["b"], [file("x"), file("y", "two")]),
      group(["a"], [file("x"), file("y")]),
    ],
    blocked: [],
  }

  comparison = compare(last, next)
  expect comparison.affected.map((change, names) => (change, names)) == [
    (:added(file("z")), ["d"]),
    (:removed(file("y")), ["d"]),
    (:replaced(file("x"), renamed), ["c"]),
    (:replaced(file("y"), file("y", "two")), ["c", "b"]),
  ]
  expect comparison.changed_count == 3 and comparison.unchanged_count == 1
}

fn release_where(standing: Standing) -> Release {
  match standing {
    :unlisted => Release { groups: [], blocked: [] }
    :blocked => Release { groups: [], blocked: ["a"] }
    :ready => Release { groups: [group(["a"], [file("x")])], blocked: [] }
  }
}

test "every change of standing is found" (before: Standing, after: Standing) {
  affected = compare(release_where(before), release_where(after)).affected
  if before == after {
    expect affected.is_empty()
  } else {
    expect affected.map((change, names) => (change, names)) == [(:standing(before, after), ["a"])]
  }
}
