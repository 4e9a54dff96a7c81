import ./fleet { Fleet }
import ./helpers { deliveries_header, digest, works_with_header }

// A file's contents are the name of its top folder.
fn plan_of(configurations: [Text], rows: [Text], header: Str = deliveries_header) -> Plan {
  fleet = Fleet.parse("configuration,market,slots\n" + configurations.join("\n"))
  deliveries = deliveries.parse(header + rows.join("\n"), fleet, path => digest(path.cut('/').0))
  Plan(fleet.configurations, Catalog(deliveries))
}

fn groups_given(german_path: Str, japanese_path: Str) -> List<List<Size>> {
  rows = ["a,S,x,{german_path},market = DE,", "b,T,x,{japanese_path},market = JP,"]
  plan_of(["de,DE,x", "jp,JP,x"], rows).groups.values()
}

test "files are identical if their names and bytes are, whoever delivered them" {
  expect groups_given("one/s/f.bin", "one/t/f.bin") == [[0, 1]]
  expect groups_given("one/f.bin", "two/f.bin") == [[0], [1]]
  expect groups_given("one/f.bin", "one/g.bin") == [[0], [1]]
}

test "a group needs the same slots, in any order" {
  plan =
    plan_of(["a,DE,x y", "b,DE,x", "c,DE,y", "d,JP,y x"], ["a,S,x,f,always,", "b,S,y,f,always,"])
  expect plan.groups.values() == [[0, 3], [1], [2]]
}

test "every gap and overlap is found, and only blocks those that need the slot" {
  plan =
    plan_of(["a,DE,x y z", "b,DE,z"], ["a,S,x,f,always,", "b,S,x,f,always,", "c,S,z,f,always,"])
  expect plan.groups.values() == [[1]]
  expect plan.blocked.keys() == [0]
  expect plan.blocked[0]
    == Obstacles { unfilled_slots: [:overlap("x", [0, 1]), :gap("y")], mismatches: [] }
}

// Returns the mismatches of a German car, each as its two deliveries' positions. Another car
// needs every slot, so that `works_with` may name any.
fn mismatches_given(slots: Str, rows: [Text]) -> List<(Size, Size)> {
  plan = plan_of(["de,DE,{slots}", "jp,JP,x y z"], rows, works_with_header)
  obstacles = plan.blocked.get(0) else return []
  obstacles.mismatches.map(mismatch => (mismatch.delivery, mismatch.other))
}

test "a delivery needs one of those that it names in each slot that the configuration lists" {
  rows: List<Text> = [
    "sw,S,x,f,always,,cal-2 cal-3 gearbox-2",
    "cal-2,S,y,f,market != DE,,",
    "cal-3,S,y,f,always,,",
    "gearbox-1,S,z,f,always,,",
    "gearbox-2,S,z,f,market != DE,,",
  ]

  expect mismatches_given("x y", rows) == []
  expect mismatches_given("x y z", rows) == [(0, 3)]
}

test "a replacement of the named delivery won't do, and doesn't give way to it" {
  expect mismatches_given("x y", ["a,S,x,f,always,,b", "b,S,y,f,always,,", "c,S,y,f,always,b,a"])
    == [(0, 2)]
}

test "a replaced delivery asks for nothing, and its replacement doesn't inherit its list" {
  rows: List<Text> = [
    "a,S,x,f,always,,c", "b,S,x,f,always,a,", "c,S,y,f,always,,", "d,S,y,f,always,c,",
  ]
  expect plan_of(["de,DE,x y"], rows, works_with_header).groups.values() == [[0]]
}

test "works_with doesn't settle an overlap, and overlapping deliveries ask for nothing" {
  rows: List<Text> = [
    "a,S,x,f,always,,b",
    "b,S,y,f,always,,a",
    "c,S,y,f,always,,d",
    "d,S,x,f,market != DE,,",
  ]
  expect plan_of(["de,DE,x y"], rows, works_with_header).blocked[0]
    == Obstacles { unfilled_slots: [:overlap("y", [1, 2])], mismatches: [] }
}

test "a mismatch blocks a configuration whose files are the same as a ready one's" {
  rows: List<Text> = ["a,S,x,f,always,,b", "b,S,y,f,market = DE,,", "c,S,y,f,market = JP,,"]
  plan = plan_of(["de,DE,x y", "jp,JP,x y"], rows, works_with_header)
  expect plan.groups.values() == [[0]] and plan.blocked.keys() == [1]
}
