import ./helpers { deliveries_header, digest, mistakes_of, works_with_header }

fn parse_text(text: Str) -> List<Delivery> {
  parse(text, Fleet.parse("configuration,heated,slots\na,yes,seats\n"), path => digest(path))
}

fn mistakes(rows: Str, header: Str = deliveries_header) -> List<Text> {
  mistakes_of(() => { _ = parse_text(header + rows) })
}

test "a delivery may replace several, in any row" {
  rows = """
    v1,Acme,seats,one.bin,always,
    v3,Acme,seats,acme/3/seat.bin,always,v1 v2
    v2,Acme,seats,two.bin,heated,
    """

  parsed = parse_text(deliveries_header + rows)
  expect parsed.map(delivery => delivery.file.name) == ["one.bin", "seat.bin", "two.bin"]
  expect parsed[1] == Delivery {
    name: "v3",
    supplier: "Acme",
    path: "acme/3/seat.bin",
    file: File { slot: "seats", name: "seat.bin", sha256: digest("acme/3/seat.bin") },
    condition: :all_of([]),
    replaces: Set.of(["v1", "v2"]),
    works_with: Set(),
  }
}

// Characters that other cells tidy away, split at or ignore.
const odd_chars = " \t\n\r\u{85}\u{a0}\u{202f}\u{2028}\u{3000}\u{200b}\u{301}éÉ,;'\"\\/"

test "a path is read exactly as it's written, unless it can't be printed" (
  picks: List<u8>,
  more: Text,
) {
  odd = odd_chars.char_list()
  path = "a" + picks.map(pick => "{odd[Int(pick) % odd.size]}").join("") + more + "z"
  row = "d,S,x,\" {path.replace("\"", "\"\"")} \",always,"
  if path.chars.any(char => char.is_unsafe_to_print()) {
    expect mistakes(row).size == 1
  } else {
    delivery = parse_text(deliveries_header + row)[0]
    expect delivery.path == path and delivery.file.sha256 == digest(path)
  }
}

test "a name has to pick out one delivery, and a slot has to be a safe name" {
  expect mistakes("a,S,x,f,always,\na,S,x,f,always,\nb c,S,x,f,always,\nd,S,../x,f,always,") == [
    "deliveries.csv:3: a is listed twice",
    "deliveries.csv:4: a delivery's name can't have a space, a comma or a semicolon",
    "deliveries.csv:5: slot ../x may only have letters, digits, _, - and inner dots",
  ]
}

test "two deliveries can't share a name, even in different slots" {
  expect mistakes("a,S,x,f,always,\na,S,y,f,always,") == ["deliveries.csv:3: a is listed twice"]
}

test "a replacement has to name another delivery for the same slot" {
  expect mistakes("a,S,x,f,always,a\nb,S,x,f,always,z\nc,S,y,f,always,a") == [
    "deliveries.csv:2: it replaces itself",
    "deliveries.csv:3: it replaces z, which isn't listed",
    "deliveries.csv:4: it replaces a, which is for another slot (x)",
  ]
}

test "a delivery may work with several, in any row, and may repeat one" {
  cell = each("a c", "c;a;", `" a, c,a"`, "\"a,\nc\"")
  rows = "a,S,x,f,always,,\nb,S,y,f,always,,{cell}\nc,S,z,f,always,, "
  expect parse_text(works_with_header + rows).map(delivery => delivery.works_with.keys().sorted())
    == [[], ["a", "c"], []]
}

test "a delivery can only work with listed ones for other slots" {
  rows = "a,S,x,f,always,,a\nb,S,x,f,always,,c a\nc,S,y,f,always,,b A"
  expect mistakes(rows, works_with_header) == [
    "deliveries.csv:2: it works with a, which is for its own slot (x)",
    "deliveries.csv:3: it works with a, which is for its own slot (x)",
    "deliveries.csv:4: it works with A, which isn't listed",
  ]
}

test "a misspelled works_with isn't taken for a missing one" {
  column = each("Works_With", "works with", "works_with\u{200b}")
  expect mistakes("", "{column},{deliveries_header}")
    == ["deliveries.csv:1: unknown column {column}"]
}

test "a condition has to be given and valid" {
  expect mistakes("a,S,x,f,,\nb,S,x,f,not cooled,") == [
    "deliveries.csv:2: condition is blank",
    "deliveries.csv:3: condition, at character 5: there's no option named cooled",
  ]
}

test "a condition or a list may run over several lines, and so may a name with no comma" {
  rows = "a,\"Acme\nLtd\",x,f,\"heated in (yes,\nno)\",\"b,\nc\"\nb,\"Acme, Ltd\",x,f,always,\nc,S,x,f,always,"
  expect mistakes(rows) == []
}

test "an unknown column isn't ignored" {
  expect mistakes_of(() => { _ = parse_text("except," + deliveries_header) })
    == ["deliveries.csv:1: unknown column except"]
}

test "a mistake in the header is reported on its line, below any blank ones" {
  blank_lines = each(0..3)
  header =
    each("note,{deliveries_header}", "slot,{deliveries_header}", ",{deliveries_header}", "slot\n")
  found = mistakes_of(() => { _ = parse_text("\n".repeat(blank_lines) + header) })
  expect found.size == 1 and found[0].starts_with("deliveries.csv:{blank_lines + 1}: ")
}
