import ./helpers { mistakes_of }

fn read_parts(text: Str) -> List<(Text, List<Text>)> {
  var parts = List<(Text, List<Text>)>()
  sheet = Sheet("parts.csv", text, ["part", "tags"])
  sheet.each_row(
    row => parts.push((row.nonblank_multiline_text("part"), row.multiline_list("tags")))
  )
  parts
}

fn mistakes(text: Str) -> List<Text> {
  mistakes_of(() => { _ = read_parts(text) })
}

test "a spreadsheet's export is read, whatever its padding and blank rows" {
  parts = read_parts("\u{feff}tags, part\r\n\"a, b;c\nd\", door\u{a0}\r\n,\r\n\r\n,seat\r\n")
  expect parts == [("door", ["a", "b", "c", "d"]), ("seat", [])]
}

test "a bad header is refused" {
  expect mistakes("") == ["parts.csv:1: there's no column named part"]
  expect mistakes("part,tags,\n") == ["parts.csv:1: a column has no name"]
  expect mistakes("part,tags,Part\n") == ["parts.csv:1: there are two columns named Part"]
}

test "every bad row is reported, with its line" {
  expect mistakes("part,tags\n,a\ndoor,a\nseat,a,b\nx\u{1b}y,a\n") == [
    "parts.csv:2: part is blank",
    "parts.csv:4: expected 2 cells, but found 3",
    "parts.csv:5: a cell has a control character",
  ]
}

test "a row that's cut short isn't skipped" {
  expect mistakes("part,tags\ndoor\nseat,a\n") == ["parts.csv:2: expected 2 cells, but found 1"]
}

test "a quote that's never closed doesn't hide the rows after it" {
  expect read_parts("part,tags\ndoor,\"a\nseat,b\n") fails Invalid { .. }
}
