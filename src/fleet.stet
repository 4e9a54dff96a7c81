// The configurations that the carmaker builds: their options, and the slots that each one needs.
import bitset { BitSet }
import ./sheets { BadRow, Row, Sheet }
import ./spelling { name_key }

pub const configurations_file = "configurations.csv"
pub const options_file = "options.csv"
pub const unbuilt_file = "unbuilt.csv"

// Every other column of the configurations is an option.
const fixed_columns: List<Text> = ["configuration", "slots"]

// The columns of options.csv and unbuilt.csv.
const value_columns: List<Text> = ["option", "value"]

// A slot becomes a folder, so its name has to be safe on any disk.
const slot_bytes = ascii_set_where(c => c is 'a'..='z' | 'A'..='Z' | '0'..='9' | '_' | '-' | '.')

pub type Option {
  pub readonly name: Text,
  pub readonly values: List<Text> = [],
  positions: Map<Text, Size> = Map(),  // by each value's `name_key`
  allowed: Map<Text, Text> = Map(),    // the values that options.csv lists, by the same keys
}
  // `positions` indexes the values, so no two of them read the same.
  claim every at, value in @values { @positions.get(name_key(value)) == at }
  claim every key, at in @positions { at < @values.size and name_key(@values[at]) == key }

// One value of one option, as positions in `Fleet.options` and `Option.values`.
pub data Choice { option: Size, value: Size }

pub type Configuration {
  pub readonly name: Text,
  pub readonly values: List<Size>,  // for each option, a position in its values
  pub readonly slots: List<Text>,
}
  // The slots are sorted and listed once, so that equal file sets are equal lists.
  claim is_ascending(@slots)
  // With no slot, index.csv would send it to a folder that was never made.
  claim not @slots.is_empty()

pub type Fleet {
  pub readonly options: List<Option>,
  pub readonly configurations: List<Configuration>,
  pub readonly needing: Map<Text, BitSet>,  // for each slot, the configurations that need it
  positions: Map<Text, Size>,               // of the options, by each one's `name_key`
}
  // A release knows a configuration only by its name.
  claim @configurations.all_distinct(car => car.name)
  // No configuration has a value that options.csv leaves out.
  claim every car in @configurations { are_allowed(car.values, @options) }
  claim every slot: Text { @needing.has(slot) == is_needed(slot, @configurations) }

pub spec fn is_needed(slot: Str, configurations: [Configuration]) -> Bool {
  any car in configurations { car.slots.has(slot) }
}

spec fn are_allowed(values: [Size], options: [Option]) -> Bool {
  values.size == options.size and every at, option in options { option.allows_at(values[at]) }
}

spec fn Option.allows_at(self, at: Int) -> Bool {
  0 <= at < @values.size and (@allowed.size == 0 or @allowed.has(name_key(@values[at])))
}

pub spec fn is_ascending(slots: [Text]) -> Bool { slots.strictly_sorted((a, b) => a < b) }

pub fn Configuration.has(self, choice: Choice) -> Bool {
  @values.get(choice.option) == choice.value
}

pub fn Option.find(self, value: Str) -> Size? {
  claim if result is some(at) { @has_at(at, value) }
  claim every at in 0..@values.size {
    if @has_at(at, value) { result == at }
  }

  @positions.get(name_key(value))
}

pub spec fn Option.has_at(self, at: Int, value: Str) -> Bool {
  0 <= at < @values.size and name_key(@values[at]) == name_key(value)
}

// Whether the option is only ever yes or no.
pub fn Option.is_switch(self) -> Bool { @positions.all((key, _) => key is "yes" | "no") }

// An option that options.csv doesn't name may have any value.
fn Option.allows(self, value: Str) -> Bool { @allowed.is_empty() or @allowed.has(name_key(value)) }

// It's the same option, with any new values at the end.
spec fn Option.extends(self, earlier: Option) -> Bool {
  @name == earlier.name
    and identical(@allowed, earlier.allowed)
    and earlier.values.is_prefix_of(@values)
}

fn Option.admit(edit self, value: Str) -> Size {
  claim if succeeds { @has_at(result, value) and @allows_at(result) }
  claim @extends(old self)

  if not @allows(value) {
    fail BadRow { message: "{@name} = {value} isn't listed in {options_file}" }
  }

  @find_or_add(value)
}

fn Option.find_or_add(edit self, value: Str) -> Size {
  claim @has_at(result, value)

  // The positions that configurations already hold keep their meaning.
  claim (old @values).is_prefix_of(@values)

  if @find(value) is some(position) { return position }
  @positions[name_key(value)] = @values.size
  @values.push(value)
  @values.size - 1
}

// Adds the other values that a condition may name. They come after the built ones, so that
// options.csv can't reorder or respell a report.
fn Option.add_remaining_values(edit self) {
  for value in @allowed.values() { _ = @find_or_add(value) }

  // `heated` means `heated = yes`, and neither yes nor no is a typo, even if no sheet lists it.
  if @is_switch() {
    for value in ["yes", "no"] { _ = @find_or_add(value) }
  }
}

// Each configuration's value of the option.
pub fn Fleet.column(self, option: Size) -> List<Size> {
  @configurations.map(car => car.values[option])
}

pub fn Fleet.find_option(self, name: Str) -> Size? { @positions.get(name_key(name)) }

// Each argument is a sheet's text. unbuilt.csv lists values that no configuration has, but that a
// condition may name. options.csv lists all the values of the options that it names.
pub fn Fleet.parse(
  configurations_csv: Str,
  unbuilt_csv: Str? = none,
  options_csv: Str? = none,
) -> Fleet {
  // No configuration goes missing on the way in.
  claim if succeeds {
    result.configurations.size == sheets.row_count(configurations_csv)
  }

  sheet = Sheet(configurations_file, configurations_csv, fixed_columns)
  var fleet = Fleet.with_options(sheet.columns().filter(name => not fixed_columns.has(name)))
  if options_csv is some(text) { fleet.read_allowed_values(text) }
  fleet.read_configurations(sheet)
  if unbuilt_csv is some(text) { fleet.read_unbuilt_values(text) }
  for edit option in fleet.options { option.add_remaining_values() }
  fleet
}

fn Fleet.with_options(names: [Text]) -> Fleet {
  var positions = Map<Text, Size>()
  for at, name in names { positions[name_key(name)] = at }
  Fleet {
    options: names.map(name => Option { name }),
    configurations: [],
    needing: Map(),
    positions,
  }
}

fn Fleet.read_configurations(edit self, sheet: Sheet) {
  proved require @configurations.is_empty()
  claim if succeeds { @configurations.size == sheets.row_count(sheet.text) }

  var configurations = List<Configuration>(), names = Set<Text>()
  sheet.read_into(edit configurations, row => {
    invariant every car in configurations { names.has(name_key(car.name)) }

    name = row.nonblank_text("configuration")
    if not names.add(name_key(name)) { fail BadRow { message: "{name} is listed twice" } }
    Configuration { name, values: read_values(row, edit @options), slots: read_slots(row) }
  })

  @needing = index_by_slot(configurations)
  @configurations = configurations
}

fn index_by_slot(configurations: [Configuration]) -> Map<Text, BitSet> {
  claim every slot: Text { result.has(slot) == is_needed(slot, configurations) }

  var needing = Map<Text, BitSet>()
  for at, car in configurations {
    for slot in car.slots { needing.get_or_insert(slot, BitSet()).add(at) }
  }

  needing
}

// A ditto mark is refused, since it would be a value of its own, and so escape an exception.
fn read_values(row: Row, edit options: [Option]) -> List<Size> {
  claim if succeeds { are_allowed(result, options) }

  // Each value is the one in its option's column, and not just any that's allowed.
  claim if succeeds {
    every at, option in options { option.has_at(result[at], row.nonblank_text(option.name)) }
  }

  claim every at, option in options { option.extends((old options)[at]) }

  var values = List<Size>()
  for edit option in options {
    values.push(option.admit(row.nonblank_nonditto_text(option.name)))
  }

  values
}

fn read_slots(row: Row) -> List<Text> {
  claim if succeeds { is_ascending(result) and not result.is_empty() }

  // No slot that the row asks for is lost.
  claim if succeeds {
    if row.multiline_list("slots") returns typed { is_permutation(result, typed) }
  }

  slots = row.nonblank_list("slots")
  var seen = Set<Text>()
  for at, slot in slots {
    invariant slots[..at].all_distinct(name => name)
    invariant every earlier in slots[..at] { seen.has(earlier.lower_ascii()) }

    check_slot_name(slot)
    if not seen.add(slot.lower_ascii()) { fail BadRow { message: "slot {slot} is listed twice" } }
  }

  slots.sorted()
}

pub fn check_slot_name(slot: Str) {
  if slot.starts_with(".")
      or slot.ends_with(".")
      or not slot.bytes.all(byte => slot_bytes.has(byte)) {
    fail BadRow { message: "slot {slot} may only have letters, digits, _, - and inner dots" }
  }
}

fn Fleet.read_allowed_values(edit self, text: Str) {
  // A configuration's values are checked as it's read, so this has to come first.
  proved require @configurations.is_empty()

  sheet = Sheet(options_file, text, value_columns)
  var by_option = List.filled(@options.size, Map<Text, Text>())

  // A row that's lost in a column of remarks could leave its option unchecked.
  sheet.each_unjoined_row(row => {
    option = @read_option(row)
    value = row.nonblank_text("value")
    by_option[option][name_key(value)] = value
  })

  for at, allowed in take by_option { @options[at].allowed = allowed }
}

fn Fleet.read_unbuilt_values(edit self, text: Str) {
  sheet = Sheet(unbuilt_file, text, value_columns)
  sheet.each_row(row => {
    option = @read_option(row)
    _ = @options[option].admit(row.nonblank_text("value"))
  })
}

fn Fleet.read_option(self, row: Row) -> Size {
  name = row.nonblank_text("option")
  @find_option(name) else fail BadRow { message: "there's no option named {name}" }
}
