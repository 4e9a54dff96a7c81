// The suppliers' conditions, such as `drive = left and heated_seats except market in (JP, KR)`.
//
//   condition = any ["except" any]
//   any       = all {"or" all}
//   all       = term {"and" term}
//   term      = "always" | "not" term | "(" condition ")" | OPTION | OPTION ("=" | "!=") VALUE
//             | OPTION ["not"] "in" "(" VALUE {"," VALUE} ")"
import scan { Scanner }
import ./fleet { Choice, Configuration, Fleet, unbuilt_file }

pub type Condition =
  | one_of(List<Choice>)
  | none_of(List<Choice>)  // written with `!=` or `not in`
  | unless(Condition)
  | all_of(List<Condition>)
  | any_of(List<Condition>)

// The other rules are stated in terms of `holds`, so a slip there has to show against this.
pub spec fn Condition.is_met_by(self, values: [Size]) -> Bool {
  match self {
    :one_of(choices) => any choice in choices {
      choice.option < values.size and values[choice.option] == choice.value
    }
    :none_of(choices) => every choice in choices {
      choice.option >= values.size or values[choice.option] != choice.value
    }
    :unless(inner) => not inner.is_met_by(values)
    :all_of(parts) => every part in parts { part.is_met_by(values) }
    :any_of(parts) => any part in parts { part.is_met_by(values) }
  }
}

pub fn Condition.holds(self, configuration: Configuration) -> Bool {
  claim result == @is_met_by(configuration.values)

  match self {
    :one_of(choices) => choices.any(choice => configuration.has(choice))
    :none_of(choices) => not choices.any(choice => configuration.has(choice))
    :unless(inner) => not inner.holds(configuration)
    :all_of(parts) => parts.all(part => part.holds(configuration))
    :any_of(parts) => parts.any(part => part.holds(configuration))
  }
}

const word_ends = ascii_set(" (),=!'")

pub fn parse(text: Str, fleet: Fleet) -> Condition {
  var input = scan.new(text)
  condition = parse_condition(edit input, fleet) catch TooDeep {} {
    fail input.error("this is nested too deeply")
  }

  if input.skip_to_token() is not none { fail input.error("expected `and`, `or` or the end") }
  condition
}

// There's only one `except`, since people disagree on what `a except b except c` means.
fn parse_condition(edit input: Scanner, fleet: Fleet) -> Condition {
  included = parse_any(edit input, fleet)
  if not eat_keyword(edit input, "except") { return included }
  :all_of([included, :unless(parse_any(edit input, fleet))])
}

fn parse_any(edit input: Scanner, fleet: Fleet) -> Condition {
  var parts: List<Condition> = [parse_all(edit input, fleet)]
  while eat_keyword(edit input, "or") {
    start = token_start(edit input)
    part = parse_all(edit input, fleet)

    // `market != JP or market != US` reads as "neither", but would hold for everyone.
    if part is :none_of(these)
        and parts.any(earlier => earlier is :none_of(those) and are_exclusive(these, those)) {
      fail input.error_at(start, "this `or` excludes nobody, so list the values in one `not in`")
    }

    parts.push(part)
  }

  if parts.size == 1 { parts.remove(0) } else { :any_of(parts) }
}

fn parse_all(edit input: Scanner, fleet: Fleet) -> Condition {
  var parts: List<Condition> = [parse_term(edit input, fleet)]
  while eat_keyword(edit input, "and") {
    start = token_start(edit input)
    part = parse_term(edit input, fleet)

    // `except market = JP and market = KR` reads well in English, but would except nobody.
    if parts.any(earlier => contradict(earlier, part)) {
      fail input.error_at(start, "an option can't have two values at once, so use `or` or `in`")
    }

    parts.push(part)
  }

  if parts.size == 1 { parts.remove(0) } else { :all_of(parts) }
}

fn contradict(first: Condition, second: Condition) -> Bool {
  :one_of(these) = first else return false
  :one_of(those) = second else return false
  are_exclusive(these, those)
}

// Whether the two lists are of one option, and have no value in common.
fn are_exclusive(these: [Choice], those: [Choice]) -> Bool {
  these.all(this => those.all(that => this.option == that.option and this.value != that.value))
}

fn parse_term(edit input: Scanner, fleet: Fleet) -> Condition {
  max_depth 500  // This only protects the stack.

  if eat_keyword(edit input, "always") { return :all_of([]) }
  if eat_keyword(edit input, "not") { return :unless(parse_term(edit input, fleet)) }
  if not input.eat_token("(") { return parse_comparison(edit input, fleet) }
  inner = parse_condition(edit input, fleet)
  input.expect_token(")")
  inner
}

fn parse_comparison(edit input: Scanner, fleet: Fleet) -> Condition {
  start = token_start(edit input)
  name = parse_name(edit input, "an option")
  option = fleet.find_option(name) else fail input.error_at(start, "there's no option named {name}")
  if input.eat_token("=") { return :one_of([parse_value(edit input, fleet, option)]) }
  if input.eat_token("!=") { return :none_of([parse_value(edit input, fleet, option)]) }
  if eat_keyword(edit input, "in") { return :one_of(parse_values(edit input, fleet, option)) }
  if eat_keyword(edit input, "not") {
    if not eat_keyword(edit input, "in") { fail input.error("expected `in`") }
    return :none_of(parse_values(edit input, fleet, option))
  }

  if not fleet.options[option].is_switch() {
    fail input.error_at(start, "{name} isn't just yes or no, so it needs `=`, `!=` or `in`")
  }

  yes = fleet.options[option].find("yes") else panic("Fleet.parse gives a switch both values")
  :one_of([Choice { option, value: yes }])
}

fn parse_values(edit input: Scanner, fleet: Fleet, option: Size) -> List<Choice> {
  input.expect_token("(")
  var choices: List<Choice> = [parse_value(edit input, fleet, option)]
  while input.eat_token(",") { choices.push(parse_value(edit input, fleet, option)) }
  input.expect_token(")")
  choices
}

fn parse_value(edit input: Scanner, fleet: Fleet, option: Size) -> Choice {
  start = token_start(edit input)
  name = parse_name(edit input, "a value")
  value = fleet.options[option].find(name) else {
    problem = "no configuration has {fleet.options[option].name} = {name}"
    fail input.error_at(start, "{problem} (if that's no typo, list it in {unbuilt_file})")
  }

  Choice { option, value }
}

// Reads a word, or any text in single quotes, where two quotes stand for one.
fn parse_name(edit input: Scanner, expected: Str) -> Text {
  if not input.eat_token("'") {
    word = input.eat_until_one_of(word_ends)
    if word.is_empty() { fail input.error("expected {expected}") }
    return word
  }

  var name = ""
  loop {
    name.add(input.eat_until('\''))
    if not input.eat("'") { fail input.error("expected a closing quote") }
    if not input.eat("'") { return name }
    name.push('\'')
  }
}

fn eat_keyword(edit input: Scanner, keyword: Str) -> Bool {
  _ = input.skip_to_token()
  var ahead = input
  if not ahead.eat_until_one_of(word_ends).equals_no_case_ascii(keyword) { return false }
  input = ahead
  true
}

fn token_start(edit input: Scanner) -> Size {
  _ = input.skip_to_token()
  input.offset()
}

// Spells an option or a value so that `parse` reads it back.
pub fn spell(name: Str) -> Text {
  is_plain = name.find_in(word_ends) is none and name.lower_ascii() is not "always" | "not"
  if is_plain { name } else { "'" + name.replace("'", "''") + "'" }
}
