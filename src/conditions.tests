const sheet = """
  configuration,market,drive,heated,notes,slots
  de,DE,left,yes,Côte d'Azur,x
  us,US,left,no,plain,x
  kr,South Korea,left,yes,plain,x
  in,IN,right,no,plain,x
  jp,JP,right,yes,plain,x
  """

fn matching(text: Str) -> Text {
  fleet = Fleet.parse(sheet, "option,value\nmarket,BR\n")
  condition = parse(text, fleet) catch e { return "column {e.column}: {e.message}" }
  fleet.configurations.filter(car => condition.holds(car)).map(car => car.name).join(" ")
}

test "each kind of comparison" {
  expect matching("always") == "de us kr in jp"
  expect matching("heated") == "de kr jp"
  expect matching("not heated") == "us in"
  expect matching("drive=right") == "in jp"
  expect matching("market != DE") == "us kr in jp"
  expect matching("market in (JP, IN, BR)") == "in jp"
  expect matching("market not in (JP,IN)") == "de us kr"
}

test "the spec's example" {
  expect matching("drive = left and heated except market in ('South Korea', JP)") == "de"
}

test "`not` binds tightest, then `and`, `or` and `except`" {
  expect matching("not heated and drive = left") == "us"
  expect matching("market = US or drive = right and heated") == "us jp"
  expect matching("(market = US or drive = right) and heated") == "jp"
  expect matching("market = US or heated except market = US or market = JP") == "de kr"
  expect matching("always except (heated except market = JP)") == "us in jp"
}

test "case is ignored, names may be quoted, and a keyword is a whole word" {
  expect matching("Drive = LEFT AND NOT Heated") == "us"
  expect matching("notes = 'CÔTE D''AZUR'") == "de"
  expect matching("'market' = in") == "in"
}

test "a typo is refused, and never just fails to match" {
  expect matching("heatd") == "column 1: there's no option named heatd"
  expect matching("always except market = JPN")
    == "column 24: no configuration has market = JPN (if that's no typo, list it in unbuilt.csv)"
  expect matching("not drive")
    == "column 5: drive isn't just yes or no, so it needs `=`, `!=` or `in`"
  expect matching("always except market = JP and market = US")
    == "column 31: an option can't have two values at once, so use `or` or `in`"
}

test "a contradiction is found across other terms, and lists that share a value aren't one" {
  expect matching("always except market = JP and heated and market = US")
    == "column 42: an option can't have two values at once, so use `or` or `in`"
  expect matching("market in (DE, JP) and market in (JP, US)") == "jp"
}

const excludes_nobody = "this `or` excludes nobody, so list the values in one `not in`"

test "an `or` of two exceptions with no value in common is refused, wherever it is" {
  expect matching("market != JP or market != US") == "column 17: {excludes_nobody}"
  text = each(
    "market != JP or heated or MARKET not in (US, BR)",
    "(market != JP) or (market != US)",
    "heated and (market != JP or market != US)",
    "always except market != JP or market != US",
    "market != JP or market not in (JP, US) or market != US",
    "heated != yes or heated != no",
  )

  expect matching(text).ends_with(excludes_nobody)
}

test "any other `or` of exceptions is taken as it's written" {
  expect matching("market != JP or market != jp") == "de us kr in"
  expect matching("market != JP or market != US and drive = left") == "de us kr in"
  text = each(
    "market != JP or drive != left",
    "not market = JP or not market = US",
    "not market in (JP) or market != US",
    "not heated or heated != no",
    "market != JP or market = JP",
    "market != JP or (heated or market != US)",
    "market not in (JP, US) or market not in (US, DE) or market not in (DE, JP)",
  )

  expect matching(text) == "de us kr in jp"
}

type Market = de | us | jp
type Markets = List<Market> where 1 <= it.size <= 3

test "an `or` of two `not in` tests is refused just when it excludes nobody" (lists: [Markets; 2]) {
  tests = lists.map(list => "market not in ({list.map(market => market.name).join(", ")})")
  excluded = lists[0].filter(market => lists[1].has(market)).map(market => market.name)
  outcome = matching(tests.join(" or "))
  if excluded.is_empty() {
    expect outcome.ends_with(excludes_nobody)
  } else {
    expect outcome == ["de", "us", "kr", "in", "jp"].filter(car => not excluded.has(car)).join(" ")
  }
}

test "bad syntax is refused" {
  expect matching("heated and") == "column 11: expected an option"
  expect matching("market in ()") == "column 12: expected a value"
  expect matching("market not JP") == "column 12: expected `in`"
  expect matching("market = 'JP") == "column 13: expected a closing quote"
  expect matching("market = JP, US") == "column 12: expected `and`, `or` or the end"
  expect matching("always except heated except heated")
    == "column 22: expected `and`, `or` or the end"
  expect matching("(heated").starts_with("column 8: expected")
  expect matching("(".repeat(100_000)).ends_with("this is nested too deeply")
}

// A formula over three switches, which is written out as text and also evaluated directly.
type Switch = a | b | c

type Formula =
  | on(Switch)
  | opposite(Formula)
  | both(Formula, Formula)
  | either(Formula, Formula)
  | but_not(Formula, Formula)

fn written(formula: Formula) -> Text {
  match formula {
    :on(switch) => "{switch.name}"
    :opposite(inner) => "not {written(inner)}"
    :both(left, right) => "({written(left)} and {written(right)})"
    :either(left, right) => "({written(left)} or {written(right)})"
    :but_not(left, right) => "({written(left)} except {written(right)})"
  }
}

fn is_true(formula: Formula, switched_on: [Switch]) -> Bool {
  match formula {
    :on(switch) => switched_on.has(switch)
    :opposite(inner) => not is_true(inner, switched_on)
    :both(left, right) => is_true(left, switched_on) and is_true(right, switched_on)
    :either(left, right) => is_true(left, switched_on) or is_true(right, switched_on)
    :but_not(left, right) => is_true(left, switched_on) and not is_true(right, switched_on)
  }
}

test "a condition means what its formula does" (formula: Formula, switched_on: List<Switch>) {
  cells = Switch.all.map(switch => if switched_on.has(switch) { "yes" } else { "no" }).join(",")
  fleet = Fleet.parse("configuration,a,b,c,slots\ncar,{cells},x\n")
  expect parse(written(formula), fleet).holds(fleet.configurations[0])
    == is_true(formula, switched_on)
}

test "damaged text is read or refused, with no panic" (position: u8, inserted: Text) {
  text = "not (drive != left) or heated except market not in ('South Korea', JP)"
  at = Int(position) % text.size
  _ = matching("{text[..at]}{inserted}{text[at + 1..]}")
}
