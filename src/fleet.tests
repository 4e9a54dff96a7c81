import unicode
import ./helpers { mistakes_of }

const header = "configuration,market,heated,slots\n"

fn mistakes(rows: Str, unbuilt: Str? = none) -> List<Text> {
  mistakes_of(() => { _ = Fleet.parse(header + rows, unbuilt) })
}

test "options come from the columns, values ignore case, and slots are sorted" {
  fleet = Fleet.parse(header + "a,JP,yes,seats engine\nb,DE,no,engine\nc,jp,YES,engine\n")
  expect fleet.options.map(option => option.name) == ["market", "heated"]
  expect fleet.options[0].values == ["JP", "DE"]
  expect fleet.configurations == [
    Configuration { name: "a", values: [0, 0], slots: ["engine", "seats"] },
    Configuration { name: "b", values: [1, 1], slots: ["engine"] },
    Configuration { name: "c", values: [0, 0], slots: ["engine"] },
  ]
}

test "unbuilt values are known, and so are both values of a switch" {
  fleet = Fleet.parse(header + "a,JP,no,engine\n", "option,value\nmarket,KR\n")
  expect fleet.options[0].values == ["JP", "KR"] and not fleet.options[0].is_switch()
  expect fleet.options[1].values == ["no", "yes"] and fleet.options[1].is_switch()
  expect mistakes("a,JP,no,engine\n", "option,value\nmarkt,KR\n")
    == ["unbuilt.csv:2: there's no option named markt"]
}

test "an option with a third value isn't a switch, so `not heated` can't sweep that value in" {
  expect not Fleet.parse(header + "a,JP,yes,x\nb,JP,front,x\n").options[1].is_switch()
  expect not Fleet.parse(header + "a,JP,yes,x\n", "option,value\nheated,front\n").options[1]
    .is_switch()
}

test "a configuration that's ambiguous or incomplete is refused" {
  expect mistakes("a,JP,no,x\nA,JP,no,x\nb,,no,x\nc,JP,no,;\nd,JP,no,x y X\n") == [
    "configurations.csv:3: A is listed twice",
    "configurations.csv:4: market is blank",
    "configurations.csv:5: slots is blank",
    "configurations.csv:6: slot X is listed twice",
  ]
}

test "slots may have line breaks or commas" {
  slots = each("x\ny", "x\r\ny", "x,y", "x, y")
  expect Fleet.parse(header + "a,JP,no,\"{slots}\"\n").configurations[0].slots == ["x", "y"]
}

test "a slot can't name another folder" {
  slot = each("..", ".git", "a.", "a/b", `a\b`)
  expect mistakes("a,JP,no,{slot}\n")
    == ["configurations.csv:2: slot {slot} may only have letters, digits, _, - and inner dots"]
}

// What a pasted name can bring with it, and a spreadsheet doesn't show.
table Unseen         | typed: Str {
  zero_width_space   | "\u{200b}"
  joiner             | "\u{200d}"
  word_joiner        | "\u{2060}"
  soft_hyphen        | "\u{ad}"
  byte_order_mark    | "\u{feff}"
  variation_selector | "\u{fe0f}"
  hangul_filler      | "\u{3164}"
}

table Space   | typed: Str {
  plain       | " "
  no_break    | "\u{a0}"
  ideographic | "\u{3000}"
  tab         | "\t"
  line_break  | "\r\n"
}

data Disguise { unseen: [List<Unseen>; 3], spaces: List<Space>, is_upper: Bool, is_split: Bool }

// Returns a CSV cell that a person would read as `name`.
fn Disguise.cell(self, name: Str) -> Text {
  padding = @spaces.map(space => space.typed).join("")
  cased: Text = if @is_upper { unicode.upper(name) } else { name }
  letters = if @is_split { unicode.nfd(cased) } else { cased }
  var cell = "\"{padding}"
  for at, char in "{letters} ".char_list() {
    cell.add(@unseen[at % 3].map(unseen => unseen.typed).join(""))
    cell.push_char(char)
    if char == ' ' { cell.add(padding) }
  }

  cell + "\""
}

test "names that read the same are one name, wherever they're typed" (disguise: Disguise) {
  name = "La Réunion"
  twin = disguise.cell(name)
  fleet = Fleet.parse(
    "configuration,{name},slots\na,{twin},x\nb,{name},x\nc,LaRéunion,x\nd,La Reunion,x\n",
    "option,value\n{twin},{twin}\n",
  )

  expect fleet.configurations.map(car => car.values[0]) == [0, 0, 1, 2]
  expect fleet.options[0].values.size == 3 and fleet.options[0].find(name) == 0
  expect mistakes("{name},JP,no,x\n{twin},JP,no,x\n").count(m => m.ends_with("listed twice")) == 1
  expect Fleet.parse("configuration,{name},{twin},slots\n") fails sheets.Invalid { .. }
}

test "a cell that looks blank is blank" (disguise: Disguise) {
  expect mistakes("a,{disguise.cell("")},no,x\n") == ["configurations.csv:2: market is blank"]
  expect Fleet.parse("configuration,{disguise.cell("")},slots\n") fails sheets.Invalid { .. }
}
