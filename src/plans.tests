import ./fleet { Fleet }
import ./helpers { deliveries_header, digest }

// A file's contents are the name of its top folder.
fn plan_of(configurations: [Text], rows: [Text]) -> Plan {
  cars = Fleet.parse("configuration,market,slots\n" + configurations.join("\n"))
  listed =
    deliveries.parse(deliveries_header + rows.join("\n"), cars, path => digest(path.cut('/').0))
  Plan(cars.configurations, Catalog(listed))
}

fn groups_given(german_path: Str, japanese_path: Str) -> List<List<Size>> {
  rows = ["a,S,x,{german_path},market = DE,", "b,T,x,{japanese_path},market = JP,"]
  plan_of(["de,DE,x", "jp,JP,x"], rows).groups.values()
}

test "files are identical if their names and bytes are, whoever delivered them" {
  expect groups_given("one/s/f.bin", "one/t/f.bin") == [[0, 1]]
  expect groups_given("one/f.bin", "two/f.bin") == [[0], [1]]
  expect groups_given("one/f.bin", "one/g.bin") == [[0], [1]]
}

test "a group needs the same slots, in any order" {
  plan =
    plan_of(["a,DE,x y", "b,DE,x", "c,DE,y", "d,JP,y x"], ["a,S,x,f,always,", "b,S,y,f,always,"])
  expect plan.groups.values() == [[0, 3], [1], [2]]
}

test "every fault is found, and only blocks those that need the slot" {
  plan =
    plan_of(["a,DE,x y z", "b,DE,z"], ["a,S,x,f,always,", "b,S,x,f,always,", "c,S,z,f,always,"])
  expect plan.groups.values() == [[1]]
  expect plan.blocked.keys() == [0]
  expect plan.blocked[0] == [:overlap("x", [0, 1]), :gap("y")]
}
