// Describes a set of configurations by their options, in the language of the conditions.
import bitset { BitSet }
import ./conditions { spell }
import ./fleet { Choice, Configuration, Fleet }

// A condition with more alternatives than this explains less than a list of names does.
const max_alternatives = 4

// An option with more built values than this is a label, such as an order code, and explains
// nothing.
const max_values = 256

// Configurations are given by their positions in the fleet.
pub type Describer {
  fleet: read Fleet,
  holders: Map<Size, List<BitSet>>,  // for each option that isn't a label, who has each value
}
  claim every option, by_value in @holders { are_holders(by_value, option, @fleet.configurations) }
  // This limit is spelled out, so that a slip in `max_values` would show.
  claim every option: Size {
    @holders.has(option)
      == (option < @fleet.options.size and Set.of(@fleet.column(option)).size <= 256)
  }

// The option has one of these values.
data Test { option: Size, values: List<Size> }

spec fn has_value(configurations: [Configuration], car: Size, option: Size, value: Int) -> Bool {
  car < configurations.size
    and option < configurations[car].values.size
    and configurations[car].values[option] == value
}

spec fn are_holders(by_value: [BitSet], option: Size, configurations: [Configuration]) -> Bool {
  every value, holders in by_value {
    every car: Size {
      holders.has(car) == has_value(configurations, car, option, value)
    }
  }
}

spec fn Describer.passes(self, car: Size, test: Test) -> Bool {
  any value in test.values { has_value(@fleet.configurations, car, test.option, value) }
}

spec fn Describer.passes_all(self, car: Size, tests: [Test]) -> Bool {
  every test in tests { @passes(car, test) }
}

spec fn Describer.keeps_out(self, others: BitSet, tests: [Test]) -> Bool {
  every car: Size { not (others.has(car) and @passes_all(car, tests)) }
}

// The test isn't of a label, and all the members pass it.
spec fn Describer.suits(self, members: [Size], test: Test) -> Bool {
  @holders.has(test.option) and every member in members { @passes(member, test) }
}

spec fn Describer.tells_apart(self, members: [Size], others: BitSet, tests: [Test]) -> Bool {
  every test in tests { @suits(members, test) } and @keeps_out(others, tests)
}

// Of `among`, just the members pass all the tests of some alternative.
spec fn Describer.picks_out(
  self,
  members: [Size],
  among: BitSet,
  alternatives: [List<Test>],
) -> Bool {
  every car: Size {
    if among.has(car) or members.has(car) {
      members.has(car) == any tests in alternatives { @passes_all(car, tests) }
    }
  }
}

pub fn Describer.new(fleet: Fleet) -> Describer {
  var holders = Map<Size, List<BitSet>>()
  for option in 0..fleet.options.size {
    column = fleet.column(option)
    count = Set.of(column).size
    if count <= max_values { holders[option] = holders_of(column, count) }
  }

  Describer { fleet, holders }
}

// An option's built values come first, so the others need no room.
fn holders_of(column: [Size], built_count: Size) -> List<BitSet> {
  claim every value, holders in result {
    every car: Size {
      holders.has(car) == (car < column.size and column[car] == value)
    }
  }

  var by_value = List.filled(built_count, BitSet())
  for at, value in column { by_value[value].add(at) }
  by_value
}

// Lists the option values that all the members have.
pub fn Describer.shared_options(self, members: [Size]) -> Text {
  choices = shared_choices(@fleet.configurations, members)
  if choices.is_empty() { return "none" }
  choices.map(choice => @written(Test { option: choice.option, values: [choice.value] })).join(", ")
}

fn shared_choices(configurations: [Configuration], members: [Size]) -> List<Choice> {
  require not members.is_empty()

  var choices = List<Choice>()
  for option, value in configurations[members[0]].values { choices.push(Choice { option, value }) }
  choices.filter(choice => members.all(member => configurations[member].has(choice)))
}

// Looks for a short condition that holds for the members, and for no others of `among`.
pub fn Describer.exact_condition(self, members: [Size], among: BitSet) -> Text? {
  require not members.is_empty()

  alternatives = (try @alternatives(members, among)).map(tests => @written_conjunction(tests))
  if alternatives.size == 1 { return alternatives[0] }
  alternatives.map(alternative => "({alternative})").join(" or ")
}

// Each alternative is a list of tests that all have to pass.
fn Describer.alternatives(self, members: [Size], among: BitSet) -> List<List<Test>>? {
  claim if result is some(described) { @picks_out(members, among, described) }

  // It's never left out, or given an `or`, where one list of tests would do.
  claim every rival: List<Test> {
    if every test in rival { @holders.has(test.option) } and @picks_out(members, among, [rival]) {
      result is some([_])
    }
  }

  wanted = BitSet.of(members)
  var others = copy among
  others.remove_all(wanted)

  // The greedy search goes first, since it favors the options that tell the most apart.
  found = @search_greedily(wanted, others)
  if found is not some([_]) and @conjunction(members, others) is some(tests) { return [tests] }
  found
}

// Finds tests that all the members pass and none of `others` does, if there are any. No test can be
// tighter than one for just the members' values, so those are the only ones to try.
fn Describer.conjunction(self, members: [Size], others: BitSet) -> List<Test>? {
  claim if result is some(found) { @tells_apart(members, others, found) }
  claim if result is none {
    every rival: List<Test> { not @tells_apart(members, others, rival) }
  }

  var tests = List<Test>(), left = copy others
  for option, _ in @holders {
    invariant every car: Size {
      left.has(car) == (others.has(car) and @passes_all(car, tests))
    }

    invariant every rival: Test {
      if not _rest.has(rival.option) and @suits(members, rival) {
        every car: Size {
          if left.has(car) { @passes(car, rival) }
        }
      }
    }

    if left.is_empty() { break }
    test = @tightest_test(members, option)
    passed = @passing([test], left)
    if not passed.has_all(left) { tests.push(test) }
    left = passed
  }

  if not left.is_empty() { return none }
  @drop_needless(edit tests, others)
  tests
}

fn Describer.tightest_test(self, members: [Size], option: Size) -> Test {
  claim result.option == option and every member in members { @passes(member, result) }
  claim every value in result.values {
    any member in members { has_value(@fleet.configurations, member, option, value) }
  }

  values = BitSet.of(members.map(member => @fleet.configurations[member].values[option]))
  Test { option, values: values.list() }
}

// This can miss a condition, or use more alternatives than it needs.
fn Describer.search_greedily(self, wanted: BitSet, others: BitSet) -> List<List<Test>>? {
  claim if result is some(found) {
    every tests in found { @keeps_out(others, tests) } and every car: Size {
      if wanted.has(car) {
        any tests in found { @passes_all(car, tests) }
      }
    }
  }

  var uncovered = copy wanted, alternatives = List<List<Test>>()
  while uncovered.first_from(0) is some(seed) {
    invariant every car: Size {
      if wanted.has(car) and not uncovered.has(car) {
        any found in alternatives { @passes_all(car, found) }
      }
    }

    if alternatives.size == max_alternatives { return none }
    var tests = try @separate(@fleet.configurations[seed], copy uncovered, copy others)
    @drop_needless(edit tests, others)
    @widen(edit tests, uncovered, others)
    uncovered.remove_all(@passing(tests, uncovered))
    alternatives.push(tests)
  }

  alternatives
}

// Picks values of the seed's until none of `others` has them all, and keeps as many of `wanted` as
// it can. Returns none if one of the others has the same options as the seed.
fn Describer.separate(
  self,
  seed: Configuration,
  take wanted: BitSet,
  take others: BitSet,
) -> List<Test>? {
  claim if result is some(found) { @keeps_out(old others, found) }

  var tests = List<Test>()
  while not others.is_empty() {
    invariant every car: Size {
      if (old others).has(car) and @passes_all(car, tests) { others.has(car) }
    }

    wanted_count = wanted.count()
    others_count = others.count()
    var scores = List<(Size, F64)>()
    for option, by_value in @holders {
      alike = by_value[seed.values[option]]
      excluded = others_count - alike.count_shared(others)
      kept = alike.count_shared(wanted)

      // A value that loses none of the wanted beats any that does.
      weight = if kept == wanted_count { F64(others_count) } else { F64(kept) / F64(wanted_count) }
      if excluded > 0 { scores.push((option, weight * F64(excluded))) }
    }

    (best, _) = try scores.max_by(score => score.1)
    value = seed.values[best]
    tests.push(Test { option: best, values: [value] })
    wanted.retain_all(@holders[best][value])
    others.retain_all(@holders[best][value])
  }

  tests
}

fn Describer.drop_needless(self, edit tests: List<Test>, others: BitSet) {
  claim every test in tests { (old tests).has(test) }
  claim if @keeps_out(others, old tests) { @keeps_out(others, tests) }

  for at in reverse 0..tests.size {
    removed = tests.remove(at)
    if not @passing(tests, others).is_empty() { tests.insert(at, removed) }
  }
}

// Lets each test accept every value that brings in some of `wanted` and none of `others`.
fn Describer.widen(self, edit tests: List<Test>, wanted: BitSet, others: BitSet) {
  claim if @keeps_out(others, old tests) { @keeps_out(others, tests) }

  for at in 0..tests.size {
    option = tests.remove(at).option
    near_wanted = @passing(tests, wanted)
    near_others = @passing(tests, others)
    var values = List<Size>()
    for value, holders in @holders[option] {
      invariant every kept in values {
        every car: Size {
          not (near_others.has(car) and has_value(@fleet.configurations, car, option, kept))
        }
      }

      if holders.has_any(near_wanted) and not holders.has_any(near_others) { values.push(value) }
    }

    tests.insert(at, Test { option, values })
  }
}

fn Describer.passing(self, tests: [Test], candidates: BitSet) -> BitSet {
  claim every car: Size {
    result.has(car) == (candidates.has(car) and @passes_all(car, tests))
  }

  var passed = copy candidates
  for test in tests { passed.retain_all(@accepted(test)) }
  passed
}

fn Describer.accepted(self, test: Test) -> BitSet {
  claim every car: Size { result.has(car) == @passes(car, test) }

  var accepted = BitSet()
  for at, value in test.values {
    invariant every car: Size {
      accepted.has(car) == any earlier in test.values[..at] {
        has_value(@fleet.configurations, car, test.option, earlier)
      }
    }

    accepted.add_all(@holders[test.option][value])
  }

  accepted
}

fn Describer.written_conjunction(self, tests: [Test]) -> Text {
  if tests.is_empty() { return "always" }
  tests.sorted_by(test => test.option).map(test => @written(test)).join(" and ")
}

fn Describer.written(self, test: Test) -> Text {
  option = @fleet.options[test.option]
  values = test.values.map(value => spell(option.values[value])).join(", ")
  if test.values.size == 1 {
    "{spell(option.name)} = {values}"
  } else {
    "{spell(option.name)} in ({values})"
  }
}
