import ./fleet { Fleet }
import ./helpers { deliveries_header, digest }

// Returns what the seats of a German and a Japanese car get.
fn selections(rows: [Str]) -> List<Selection> {
  fleet = Fleet.parse("configuration,market,slots\nde,DE,seats\njp,JP,seats\n")
  catalog =
    Catalog(deliveries.parse(deliveries_header + rows.join("\n"), fleet, path => digest(path)))
  fleet.configurations.map(car => catalog.select(car, "seats"))
}

test "a slot that no delivery fits is a gap" {
  expect selections([]) == [:gap, :gap]
  expect selections(["a,S,engine,f,always,", "b,S,seats,f,market = JP,"]) == [:gap, :chosen(1)]
}

test "two deliveries overlap, even if they're the same file" {
  expect selections(["a,S,seats,f,always,", "b,S,seats,f,market = JP,"])
    == [:chosen(0), :overlap([0, 1])]
}

test "a replacement only counts where it applies" {
  expect selections(["a,S,seats,f,always,", "b,S,seats,g,market = JP,a"])
    == [:chosen(0), :chosen(1)]
}

test "the newest of a chain has to name all the others" {
  expect selections(["a,S,seats,f,always,", "b,S,seats,g,always,a", "c,S,seats,h,market = JP,b"])
    == [:chosen(1), :overlap([0, 1, 2])]
  expect selections(["a,S,seats,f,always,", "b,S,seats,g,always,", "c,S,seats,h,market = JP,a b"])
    == [:overlap([0, 1]), :chosen(2)]
}

test "two deliveries that replace each other still overlap" {
  expect selections(["a,S,seats,f,always,b", "b,S,seats,g,market = JP,a"])
    == [:chosen(0), :overlap([0, 1])]
}
