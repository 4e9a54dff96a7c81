import ./helpers { mistakes_of }

const header = "configuration,market,heated,slots\n"

fn mistakes(rows: Str, unbuilt: Str? = none) -> List<Text> {
  mistakes_of(() => { _ = Fleet.parse(header + rows, unbuilt) })
}

test "options come from the columns, values ignore case, and slots are sorted" {
  fleet = Fleet.parse(header + "a,JP,yes,seats engine\nb,DE,no,engine\nc,jp,YES,engine\n")
  expect fleet.options.map(option => option.name) == ["market", "heated"]
  expect fleet.options[0].values == ["JP", "DE"]
  expect fleet.configurations == [
    Configuration { name: "a", values: [0, 0], slots: ["engine", "seats"] },
    Configuration { name: "b", values: [1, 1], slots: ["engine"] },
    Configuration { name: "c", values: [0, 0], slots: ["engine"] },
  ]
}

test "unbuilt values are known, and so are both values of a switch" {
  fleet = Fleet.parse(header + "a,JP,no,engine\n", "option,value\nmarket,KR\n")
  expect fleet.options[0].values == ["JP", "KR"] and not fleet.options[0].is_switch()
  expect fleet.options[1].values == ["no", "yes"] and fleet.options[1].is_switch()
  expect mistakes("a,JP,no,engine\n", "option,value\nmarkt,KR\n")
    == ["unbuilt.csv:2: there's no option named markt"]
}

test "an option with a third value isn't a switch, so `not heated` can't sweep that value in" {
  expect not Fleet.parse(header + "a,JP,yes,x\nb,JP,front,x\n").options[1].is_switch()
  expect not Fleet.parse(header + "a,JP,yes,x\n", "option,value\nheated,front\n").options[1]
    .is_switch()
}

test "a configuration that's ambiguous or incomplete is refused" {
  expect mistakes("a,JP,no,x\nA,JP,no,x\nb,,no,x\nc,JP,no,;\nd,JP,no,x y X\n") == [
    "configurations.csv:3: A is listed twice",
    "configurations.csv:4: market is blank",
    "configurations.csv:5: slots is blank",
    "configurations.csv:6: slot X is listed twice",
  ]
}

test "a slot can't name another folder" {
  slot = each("..", ".git", "a.", "a/b", `a\b`)
  expect mistakes("a,JP,no,{slot}\n")
    == ["configurations.csv:2: slot {slot} may only have letters, digits, _, - and inner dots"]
}
