// Describes a set of configurations by their options, in the language of the conditions.
import bitset { BitSet }
import ./conditions { spell }
import ./fleet { Choice, Configuration, Fleet }

// A condition with more alternatives than this explains less than a list of names does.
const max_alternatives = 4

// An option with more values than this is a label, such as an order code, and explains nothing.
const max_values = 256

// Configurations are given by their positions in the fleet.
pub type Describer {
  cars: read Fleet,
  holders: Map<Size, List<BitSet>>,  // for each option that isn't a label, who has each value
}

// The option has one of these values.
data Test { option: Size, values: List<Size> }

pub fn Describer.new(cars: Fleet) -> Describer {
  var holders = Map<Size, List<BitSet>>()
  for position, option in cars.options {
    if option.values.size > max_values { continue }
    var by_value = List.filled(option.values.size, BitSet())
    for at, car in cars.configurations { by_value[car.values[position]].add(at) }
    holders[position] = by_value
  }

  Describer { cars, holders }
}

// Lists the option values that all the members have.
pub fn Describer.shared_options(self, members: [Size]) -> Text {
  choices = shared_choices(@cars.configurations, members)
  if choices.is_empty() { return "none" }
  choices.map(choice => @written(Test { option: choice.option, values: [choice.value] })).join(", ")
}

fn shared_choices(cars: [Configuration], members: [Size]) -> List<Choice> {
  require not members.is_empty()

  var choices = List<Choice>()
  for option, value in cars[members[0]].values { choices.push(Choice { option, value }) }
  choices.filter(choice => members.all(member => cars[member].has(choice)))
}

// Looks for a short condition that holds for the members, and for no others of `among`.
pub fn Describer.exact_condition(self, members: [Size], among: BitSet) -> Text? {
  require not members.is_empty()

  alternatives = (try @alternatives(members, among)).map(tests => @written_conjunction(tests))
  if alternatives.size == 1 { return alternatives[0] }
  alternatives.map(alternative => "({alternative})").join(" or ")
}

// Each alternative is a list of tests that all have to pass.
fn Describer.alternatives(self, members: [Size], among: BitSet) -> List<List<Test>>? {
  wanted = BitSet.of(members)
  var others = copy among
  others.remove_all(wanted)

  // The greedy search goes first, since it favors the options that tell the most apart.
  found = @search_greedily(wanted, others)
  if found is not some([_]) and @conjunction(members, others) is some(tests) { return [tests] }
  found
}

// Finds tests that all the members pass and none of `others` does, if there are any. No test can be
// tighter than one for just the members' values, so those are the only ones to try.
fn Describer.conjunction(self, members: [Size], others: BitSet) -> List<Test>? {
  var tests = List<Test>(), left = copy others
  for option, _ in @holders {
    if left.is_empty() { break }
    values = BitSet.of(members.map(member => @cars.configurations[member].values[option]))
    test = Test { option, values: values.list() }
    passed = @passing([test], left)
    if not passed.has_all(left) { tests.push(test) }
    left = passed
  }

  if not left.is_empty() { return none }
  @drop_needless(edit tests, others)
  tests
}

// This can miss a condition, or use more alternatives than it needs.
fn Describer.search_greedily(self, wanted: BitSet, others: BitSet) -> List<List<Test>>? {
  var uncovered = copy wanted, alternatives = List<List<Test>>()
  while uncovered.first_from(0) is some(seed) {
    if alternatives.size == max_alternatives { return none }
    var tests = try @separate(@cars.configurations[seed], copy uncovered, copy others)
    @drop_needless(edit tests, others)
    @widen(edit tests, uncovered, others)
    uncovered.remove_all(@passing(tests, uncovered))
    alternatives.push(tests)
  }

  alternatives
}

// Picks values of the seed's until none of `others` has them all, and keeps as many of `wanted` as
// it can. Returns none if one of the others has the same options as the seed.
fn Describer.separate(
  self,
  seed: Configuration,
  take wanted: BitSet,
  take others: BitSet,
) -> List<Test>? {
  var tests = List<Test>()
  while not others.is_empty() {
    wanted_count = wanted.count()
    others_count = others.count()
    var scores = List<(Size, F64)>()
    for option, by_value in @holders {
      alike = by_value[seed.values[option]]
      excluded = others_count - alike.count_shared(others)
      kept = alike.count_shared(wanted)

      // A value that loses none of the wanted beats any that does.
      weight = if kept == wanted_count { F64(others_count) } else { F64(kept) / F64(wanted_count) }
      if excluded > 0 { scores.push((option, weight * F64(excluded))) }
    }

    (best, _) = try scores.max_by(score => score.1)
    value = seed.values[best]
    tests.push(Test { option: best, values: [value] })
    wanted.retain_all(@holders[best][value])
    others.retain_all(@holders[best][value])
  }

  tests
}

fn Describer.drop_needless(self, edit tests: List<Test>, others: BitSet) {
  for at in reverse 0..tests.size {
    removed = tests.remove(at)
    if not @passing(tests, others).is_empty() { tests.insert(at, removed) }
  }
}

// Lets each test accept every value that brings in some of `wanted` and none of `others`.
fn Describer.widen(self, edit tests: List<Test>, wanted: BitSet, others: BitSet) {
  for at in 0..tests.size {
    option = tests.remove(at).option
    near_wanted = @passing(tests, wanted)
    near_others = @passing(tests, others)
    var values = List<Size>()
    for value, holders in @holders[option] {
      if holders.has_any(near_wanted) and not holders.has_any(near_others) { values.push(value) }
    }

    tests.insert(at, Test { option, values })
  }
}

fn Describer.passing(self, tests: [Test], candidates: BitSet) -> BitSet {
  var passed = copy candidates
  for test in tests {
    var accepted = BitSet()
    for value in test.values { accepted.add_all(@holders[test.option][value]) }
    passed.retain_all(accepted)
  }

  passed
}

fn Describer.written_conjunction(self, tests: [Test]) -> Text {
  if tests.is_empty() { return "always" }
  tests.sorted_by(test => test.option).map(test => @written(test)).join(" and ")
}

fn Describer.written(self, test: Test) -> Text {
  option = @cars.options[test.option]
  values = test.values.map(value => spell(option.values[value])).join(", ")
  if test.values.size == 1 {
    "{spell(option.name)} = {values}"
  } else {
    "{spell(option.name)} in ({values})"
  }
}
