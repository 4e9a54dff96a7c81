import ./helpers { digest }

fn sample() -> Release {
  configurations = fleet.Fleet.parse("configuration,slots\na,x\nb,x\nc,x\nd,x\n").configurations
  first: List<File> = [File { slot: "x", name: "f.bin", sha256: digest("one") }]
  second: List<File> = [File { slot: "x", name: "f.bin", sha256: digest("two") }]
  var plan = Plan { groups: Map(), blocked: Map() }
  plan.groups[first] = [0, 3]
  plan.groups[second] = [1]
  plan.blocked[2] = plans.Obstacles { unfilled_slots: [:gap("x")], mismatches: [] }
  Release(plan, configurations)
}

test "a release names its configurations, and each folder by its contents" {
  release = sample()
  expect release.groups.map(group => group.configurations) == [["a", "d"], ["b"]]
  expect release.blocked == ["c"]

  // These were worked out with sha256sum.
  expect release.groups.map(group => group.folder)
    == ["set-7d323b808ac770d4", "set-3faad15b5d4e0763"]
}

test "a record reads back" { expect Release.decode(sample().encode()) == sample() }

test "a damaged record is refused" {
  saved = sample().encode()
  expect Release.decode(saved[..saved.size / 2]) fails Damaged { .. }
  expect Release.decode(`{"groups": [], "blocked": [], "more": []}`) fails Damaged { .. }
  expect Release.decode("\{}") fails Damaged { .. }
  expect Release.decode(saved.replace(digest("one"), "abc")) fails Damaged { .. }
  expect Release.decode(saved.replace(`"c"`, `"a"`)) fails Damaged { message: "a is listed twice" }

  var doubled = sample()
  doubled.groups[0].files.push(doubled.groups[1].files[0])
  expect Release.decode(doubled.encode()) fails Damaged { .. }
}
