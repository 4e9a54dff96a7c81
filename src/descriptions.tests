// Every combination of these options, some of whose names need quotes.
fn all_combinations() -> Fleet {
  var rows = List<Text>()
  for market in ["DE", "JP", "Côte d'Ivoire"] {
    for drive in ["left", "right"] {
      for heated in ["yes", "no"] {
        for odd in ["always", "in"] { rows.push("c{rows.size},{market},{drive},{heated},{odd},x") }
      }
    }
  }

  Fleet.parse("configuration,market,drive,heated,not,slots\n" + rows.join("\n"))
}

fn meeting(fleet: Fleet, text: Str) -> List<Size> {
  condition = conditions.parse(text, fleet)
  var members = List<Size>()
  for at, car in fleet.configurations {
    if condition.holds(car) { members.push(at) }
  }

  members
}

fn described(text: Str, among: Str = "always") -> Text? {
  fleet = all_combinations()
  Describer(fleet).exact_condition(meeting(fleet, text), BitSet.of(meeting(fleet, among)))
}

test "a short condition is found again from its configurations" {
  text = each(
    "always",
    "heated = no",
    "market = JP and drive = right",
    "market in (DE, 'Côte d''Ivoire') and heated = yes",
    "(market = DE and drive = left) or (market = JP and heated = no)",
    "'not' = 'always'",
  )

  expect described(text) == text
}

test "a plain gap in a fleet that lacks some combinations has no `or`" {
  fleet = Fleet.parse("""
    configuration,market,engine,slots
    fr-15,FR,P15,cal
    jp-20,JP,P20,cal
    us-15,US,P15,cal
    jp-15,JP,P15,cal
    """)
  expect Describer(fleet).exact_condition([0, 3], BitSet.of([0, 1, 2, 3]))
    == "market in (FR, JP) and engine = P15"
}

test "a condition only has to tell the members from those they're among" {
  expect described("market = JP and heated", among: "heated") == "market = JP"
}

test "no condition tells two configurations with the same options apart" {
  fleet = Fleet.parse("configuration,market,slots\na,DE,x\nb,DE,x\n")
  expect Describer(fleet).exact_condition([0], BitSet.of([0, 1])) is none
}

test "a condition has up to four alternatives, and is left out if it would need five" {
  four = "(market = DE and drive = left and heated = yes and 'not' = 'always')"
    + " or (market = DE and drive = left and heated = no and 'not' = in)"
    + " or (market = DE and drive = right and heated = yes and 'not' = in)"
    + " or (market = DE and drive = right and heated = no and 'not' = 'always')"
  expect described(four) == four
  expect described("{four} or (market = JP and drive = left and heated and 'not' = in)") is none
}

test "an option with over 256 values stays out of a condition" {
  count = each(256, 257)
  rows = List.filled_by(count, at => "c{at},v{at},x\n")
  fleet = Fleet.parse("configuration,code,slots\n" + rows.join(""))
  text = Describer(fleet).exact_condition([0, 1], BitSet().complement(count))
  expect if count == 256 { text == "code in (v0, v1)" } else { text is none }
}

test "only the values that are built count toward an option's 256" {
  count = each(256, 257)
  rows = List.filled_by(2 * count, at => "c{at},v{at / 2},x\n")
  sheet = "configuration,code,slots\n" + rows.join("")
  listed = "option,value\n" + List.filled_by(300, at => "code,v{299 - at}\n").join("")
  fleet = each(Fleet.parse(sheet, unbuilt_csv: listed), Fleet.parse(sheet, options_csv: listed))
  text = Describer(fleet).exact_condition([0, 1, 510, 511], BitSet().complement(rows.size))
  expect if count == 256 { text == "code in (v0, v255)" } else { text is none }
}

test "the shared options are those that every member has" {
  fleet = all_combinations()
  describer = Describer(fleet)
  expect describer.shared_options(meeting(fleet, "market != DE and heated and drive = left"))
    == "drive = left, heated = yes"
  expect describer.shared_options(meeting(fleet, "heated or drive = left")) == "none"
}

type Position = Size where it < 24

test "a condition that's found picks exactly the members" (
  members: List<Position>,
  others: List<Position>,
) {
  if members.is_empty() { return }
  fleet = all_combinations()
  among = BitSet.of(members + others)
  if Describer(fleet).exact_condition(members, among) is some(text) {
    expect meeting(fleet, text).filter(at => among.has(at)) == BitSet.of(members).list()
  } else {
    expect BitSet.of(members).count() > 4
  }
}

type Value = Size where it < 3

data Car { values: [Value; 4], is_among: Bool }

// Each option that isn't none is tested, and passes just the values that are marked.
type Conjunction = [[Bool; 3]?; 4]

// Unlike `all_combinations`, this has only some, as a real fleet does.
fn fleet_of(drawn: [Car]) -> Fleet {
  var sheet = "configuration,a,b,c,d,slots\n"
  for at, car in drawn {
    sheet.add("c{at},{car.values.map(value => "v{value}").join(",")},x\n")
  }

  Fleet.parse(sheet)
}

fn expect_plain_description(drawn: [Car], conjunction: Conjunction) {
  var among = BitSet(), members = List<Size>()
  for at, car in drawn {
    if not car.is_among { continue }
    among.add(at)
    if [0, 1, 2, 3].all(n => conjunction[n].map(passes => passes[car.values[n]]) else true) {
      members.push(at)
    }
  }

  if members.is_empty() { return }
  fleet = fleet_of(drawn)
  text = Describer(fleet).exact_condition(members, among) else panic("it has no `when`")
  expect meeting(fleet, text).filter(at => among.has(at)) == members
  expect not text.contains(" or ")
  if text == "always" { return }

  tests = text.split_text(" and ").map(test => "{test}")
  var named = List<(Size, Size)>()
  for at, test in tests {
    :one_of(choices) = conditions.parse(test, fleet) else panic("{text} isn't plain")
    for choice in choices { named.push((choice.option, choice.value)) }
    without = (["always"] + tests[..at] + tests[at + 1..]).join(" and ")
    expect meeting(fleet, without).filter(car => among.has(car)) != members
  }

  expect named.is_sorted()
}

test "what a conjunction picks out is described by one, in order and with no spare test" (
  drawn: [Car; 16],
  conjunctions: List<Conjunction>,
) {
  for conjunction in conjunctions { expect_plain_description(drawn, conjunction) }
}
