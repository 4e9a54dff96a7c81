import unicode
import ./helpers { mistakes_of }

const header = "configuration,market,heated,slots\n"

fn mistakes(rows: Str, unbuilt_csv: Str? = none, options_csv: Str? = none) -> List<Text> {
  mistakes_of(() => { _ = Fleet.parse(header + rows, unbuilt_csv, options_csv) })
}

test "options come from the columns, values ignore case, and slots are sorted" {
  fleet = Fleet.parse(header + "a,JP,yes,seats engine\nb,DE,no,engine\nc,jp,YES,engine\n")
  expect fleet.options.map(option => option.name) == ["market", "heated"]
  expect fleet.options[0].values == ["JP", "DE"]
  expect fleet.configurations == [
    Configuration { name: "a", values: [0, 0], slots: ["engine", "seats"] },
    Configuration { name: "b", values: [1, 1], slots: ["engine"] },
    Configuration { name: "c", values: [0, 0], slots: ["engine"] },
  ]
}

test "unbuilt values are known, and so are both values of a switch" {
  fleet = Fleet.parse(header + "a,JP,no,engine\n", "option,value\nmarket,KR\n")
  expect fleet.options[0].values == ["JP", "KR"] and not fleet.options[0].is_switch()
  expect fleet.options[1].values == ["no", "yes"] and fleet.options[1].is_switch()
  expect mistakes("a,JP,no,engine\n", "option,value\nmarkt,KR\n")
    == ["unbuilt.csv:2: there's no option named markt"]
}

test "an option with a third value isn't a switch, so `not heated` can't sweep that value in" {
  expect not Fleet.parse(header + "a,JP,yes,x\nb,JP,front,x\n").options[1].is_switch()
  expect not Fleet.parse(header + "a,JP,yes,x\n", "option,value\nheated,front\n").options[1]
    .is_switch()
}

const markets = "option,value\nMarket,kr\nmarket,jp\nmarket,de\nmarket,de\n"

test "a value that options.csv leaves out is refused, but only for an option that it names" {
  expect mistakes("a,JP,front,x\nb,JPN,no,x\nc,JPN,no,x\n", options_csv: markets) == [
    "configurations.csv:3: market = JPN isn't listed in options.csv",
    "configurations.csv:4: market = JPN isn't listed in options.csv",
  ]

  expect mistakes("a,JP,no,x\n", "option,value\nmarket,KR\nheated,rear\nmarket,US\n", markets)
    == ["unbuilt.csv:4: market = US isn't listed in options.csv"]
}

test "listed values are known, and leave the order and spelling of the built ones alone" {
  fleet = Fleet.parse(header + "a,DE,no,x\nb,JP,no,x\n", options_csv: markets)
  expect fleet.options[0].values == ["DE", "JP", "kr"]
}

test "options.csv can limit a switch to one value, or give it a third" {
  just_no = "option,value\nheated,no\n"
  expect mistakes("a,JP,yes,x\n", options_csv: just_no)
    == ["configurations.csv:2: heated = yes isn't listed in options.csv"]
  expect Fleet.parse(header + "a,JP,no,x\n", options_csv: just_no).options[1].values
    == ["no", "yes"]
  with_front = Fleet.parse(header + "a,JP,no,x\n", options_csv: just_no + "heated,front\n")
  expect not with_front.options[1].is_switch()
}

test "each row of options.csv needs an option of the configurations, and a value" {
  expect mistakes("a,JP,no,x\n", options_csv: "option,value\nmarkt,JP\nslots,x\nmarket,\n") == [
    "options.csv:2: there's no option named markt",
    "options.csv:3: there's no option named slots",
    "options.csv:4: value is blank",
  ]
}

type Word = yes | no | jp
type Column = market | heated

fn values_sheet(rows: [(Column, Word)]) -> Text {
  "option,value\n" + rows.map(((column, word)) => "{column.name},{word.name}\n").join("")
}

test "a fleet is accepted just when options.csv has its values of each option that it names" (
  cars: List<(Word, Word)>,
  unbuilt: List<(Column, Word)>,
  listed: List<(Column, Word)>,
) {
  var rows = "", used = copy unbuilt
  for at, (market, heated) in cars {
    rows.add("c{at},{market.name},{heated.name},x\n")
    used.extend([(:market, market), (:heated, heated)])
  }

  expect mistakes(rows, values_sheet(unbuilt), values_sheet(listed)).is_empty()
    == used.all(value => listed.has(value) or listed.all(row => row.0 != value.0))
}

test "a configuration that's ambiguous or incomplete is refused" {
  expect mistakes("a,JP,no,x\nA,JP,no,x\nb,,no,x\nc,JP,no,;\nd,JP,no,x y X\n") == [
    "configurations.csv:3: A is listed twice",
    "configurations.csv:4: market is blank",
    "configurations.csv:5: slots is blank",
    "configurations.csv:6: slot X is listed twice",
  ]
}

test "slots may have line breaks or commas" {
  slots = each("x\ny", "x\r\ny", "x,y", "x, y")
  expect Fleet.parse(header + "a,JP,no,\"{slots}\"\n").configurations[0].slots == ["x", "y"]
}

test "a slot can't name another folder" {
  slot = each("..", ".git", "a.", "a/b", `a\b`)
  expect mistakes("a,JP,no,{slot}\n")
    == ["configurations.csv:2: slot {slot} may only have letters, digits, _, - and inner dots"]
}

// What a pasted name can bring with it, and a spreadsheet doesn't show.
table Unseen         | typed: Str {
  zero_width_space   | "\u{200b}"
  joiner             | "\u{200d}"
  word_joiner        | "\u{2060}"
  soft_hyphen        | "\u{ad}"
  byte_order_mark    | "\u{feff}"
  variation_selector | "\u{fe0f}"
  hangul_filler      | "\u{3164}"
}

table Space   | typed: Str {
  plain       | " "
  no_break    | "\u{a0}"
  ideographic | "\u{3000}"
  tab         | "\t"
  line_break  | "\r\n"
}

data Disguise { unseen: [List<Unseen>; 3], spaces: List<Space>, is_upper: Bool, is_split: Bool }

// Returns a CSV cell that a person would read as `name`.
fn Disguise.cell(self, name: Str) -> Text {
  padding = @spaces.map(space => space.typed).join("")
  cased: Text = if @is_upper { unicode.upper(name) } else { name }
  letters = if @is_split { unicode.nfd(cased) } else { cased }
  var cell = "\"{padding}"
  for at, char in "{letters} ".char_list() {
    cell.add(@unseen[at % 3].map(unseen => unseen.typed).join(""))
    cell.push_char(char)
    if char == ' ' { cell.add(padding) }
  }

  cell + "\""
}

test "names that read the same are one name, wherever they're typed" (disguise: Disguise) {
  name = "La Réunion"
  twin = disguise.cell(name)
  fleet = Fleet.parse(
    "configuration,{name},slots\na,{twin},x\nb,{name},x\nc,LaRéunion,x\nd,La Reunion,x\n",
    "option,value\n{twin},{twin}\n",
  )

  expect fleet.configurations.map(car => car.values[0]) == [0, 0, 1, 2]
  expect fleet.options[0].values.size == 3 and fleet.options[0].find(name) == 0
  expect mistakes("{name},JP,no,x\n{twin},JP,no,x\n").count(m => m.ends_with("listed twice")) == 1
  expect Fleet.parse("configuration,{name},{twin},slots\n") fails sheets.Invalid { .. }
}

test "options.csv matches names that read the same, and no others" (disguise: Disguise) {
  options_csv = "option,value\n{disguise.cell("market")},{disguise.cell("La Réunion")}\n"
  expect mistakes("a,La Réunion,no,x\nb,La Reunion,no,x\n", options_csv: options_csv)
    == ["configurations.csv:3: market = La Reunion isn't listed in options.csv"]
}

test "a cell that looks blank is blank" (disguise: Disguise) {
  expect mistakes("a,{disguise.cell("")},no,x\n") == ["configurations.csv:2: market is blank"]
  expect Fleet.parse("configuration,{disguise.cell("")},slots\n") fails sheets.Invalid { .. }
}

table Mark     | typed: Str {
  double_quote | "\"\""  // This is one, inside a CSV cell's quotes.
  single_quote | "'"
  opening      | "\u{201c}"
  closing      | "\u{201d}"
  low          | "\u{201e}"
  double_prime | "\u{2033}"
  ditto        | "\u{3003}"
}

// What makes a value of a cell, though it may resemble a mark or stand beside one.
table Other  | typed: Str {
  inches     | "17"
  dash       | "-"
  word       | "same"
  apostrophe | "\u{2019}"
  prime      | "\u{2032}"
  guillemet  | "\u{bb}"
  full_width | "\u{ff02}"
}

type Piece = mark(Mark) | unseen(Unseen) | space(Space)

fn typed(pieces: [Piece]) -> Text {
  var text = ""
  for piece in pieces {
    text.add(match piece {
      :mark(mark) => mark.typed
      :unseen(unseen) => unseen.typed
      :space(space) => space.typed
    })
  }

  text
}

test "an option's value is refused just when marks are all that shows, even if it's listed" (
  before: List<Piece>,
  other: Other?,
  mark: Mark,
  after: List<Piece>,
  column: Column,
  is_listed: Bool,
) {
  cell = "\"{typed(before)}{other?.typed else ""}{mark.typed}{typed(after)}\""
  row = if column is :market { "b,{cell},no,x" } else { "b,no,{cell},x" }
  listed = if is_listed { "{column.name},no\n{column.name},{cell}\n" } else { "" }
  found = mistakes("a,no,no,x\n{row}\n", options_csv: "option,value\n{listed}")
  if other is not none {
    expect found == []
  } else {
    expect found == ["configurations.csv:3: {column.name} is a ditto mark, so write its value out"]
  }
}

test "a mark is still a configuration's name, and a value that no configuration has" {
  cell = "\"{each(Mark.all).typed}\""
  values = "option,value\nmarket,JP\nmarket,{cell}\n"
  expect mistakes("{cell},JP,no,x\n", values, values) == []
}
