// A model of the spec, which shares no code with the program. It has few values, so that they
// clash.
import ./helpers

pub type Market = de | jp | us
pub type Slot = x | y | z

pub table Needs | cell: Str {
  just_x        | "x"
  just_y        | "y"
  both          | "y x"
  all_three     | "z x y"
}

pub table Upload | path: Str | file_name: Str | contents: Str {
  original       | "a/f.bin" | "f.bin"        | "one"
  twin           | "b/f.bin" | "f.bin"        | "one"
  revised        | "c/f.bin" | "f.bin"        | "two"
  renamed        | "a/g.bin" | "g.bin"        | "one"
  recased        | "b/G.bin" | "G.bin"        | "one"
}

pub table Label | condition: Str {
  everyone      | "always"
  unheated      | "not heated"
  japan         | "market = jp"
  heated_abroad | "heated except market = jp"
}

pub data Car { market: Market, is_heated: Bool, needs: Needs }

// Picks some of the deliveries, by their positions.
type Picks = [Bool; 9]

pub data Delivery {
  slot: Slot,
  upload: Upload,
  label: Label,
  replaces: Picks = [false; 9],
  works_with: Picks = [false; 9],
}

pub type Deliveries = List<Delivery> where it.size <= 9
pub type Cars = List<Car> where 1 <= it.size <= 8

fn meets(car: Car, label: Label) -> Bool {
  match label {
    :everyone => true
    :unheated => not car.is_heated
    :japan => car.market is :jp
    :heated_abroad => car.is_heated and car.market is not :jp
  }
}

fn names_as_replaced(deliveries: [Delivery], newer: Int, older: Int) -> Bool {
  newer != older
    and deliveries[newer].slot == deliveries[older].slot
    and deliveries[newer].replaces[older]
}

fn works_with(deliveries: [Delivery], at: Int, slot: Slot) -> List<Int> {
  if slot == deliveries[at].slot { return [] }
  List
    .filled_by(deliveries.size, other => other)
    .filter(other => deliveries[other].slot == slot and deliveries[at].works_with[other])
}

fn needs(car: Car, slot: Slot) -> Bool { car.needs.cell.contains(slot.name) }

// The deliveries that this one may not name in `works_with`.
fn off_limits(at: Int, cars: Map<Text, Car>, deliveries: [Delivery]) -> List<Int> {
  idle = Slot.all.filter(slot => not cars.any((_, car) => needs(car, slot)))
  if idle.has(deliveries[at].slot) {
    []
  } else {
    idle.flat_map(slot => works_with(deliveries, at, slot))
  }
}

// Returns the mistake in each row that names one. `source` lists a row's last delivery first.
pub fn mistakes(cars: Map<Text, Car>, deliveries: [Delivery]) -> List<Text> {
  List.filled_by(deliveries.size, at => at).filter_map(at => {
    named = try off_limits(at, cars, deliveries).last()
    "deliveries.csv:{at + 2}: it works with d{named}, "
      + "which is for a slot that no configuration needs ({deliveries[named].slot.name})"
  })
}

// Takes those names out, which changes no car's files or mismatches.
pub fn mended(cars: Map<Text, Car>, deliveries: [Delivery]) -> List<Delivery> {
  var kept = copy deliveries
  for at in 0..deliveries.size {
    for named in off_limits(at, cars, deliveries) { kept[at].works_with[named] = false }
  }

  kept
}

fn fitting(car: Car, slot: Slot, deliveries: [Delivery]) -> List<Int> {
  List
    .filled_by(deliveries.size, at => at)
    .filter(at => deliveries[at].slot == slot and meets(car, deliveries[at].label))
}

// Returns none if the car doesn't need the slot, or has a gap or an overlap there.
fn chosen(car: Car, slot: Slot, deliveries: [Delivery]) -> Int? {
  if not needs(car, slot) { return none }
  rivals = fitting(car, slot, deliveries)
  [winner] = rivals.filter(at => {
    rivals.count(other => names_as_replaced(deliveries, at, other)) == rivals.size - 1
      and not rivals.any(other => names_as_replaced(deliveries, other, at))
  }) else return none

  winner
}

fn upload_for(car: Car, slot: Slot, deliveries: [Delivery]) -> Upload? {
  deliveries[try chosen(car, slot, deliveries)].upload
}

// Returns each chosen delivery with each one that it would wrongly be staged with.
fn wrong_pairs(car: Car, deliveries: [Delivery]) -> List<(Int, Int)> {
  winners = Slot.all.filter_map(slot => chosen(car, slot, deliveries))
  var pairs = List<(Int, Int)>()
  for at in winners {
    for other in winners {
      named = works_with(deliveries, at, deliveries[other].slot)
      if named.size > 0 and not named.has(other) { pairs.push((at, other)) }
    }
  }

  pairs
}

// Returns the paths and contents of the car's folder, or none if it's blocked.
pub fn folder(car: Car, deliveries: [Delivery]) -> List<(Text, Text)>? {
  if not wrong_pairs(car, deliveries).is_empty() { return none }
  var files = List<(Text, Text)>()
  for slot in Slot.all {
    if not needs(car, slot) { continue }
    upload = try upload_for(car, slot, deliveries)
    files.push(("{slot.name}/{upload.file_name}", upload.contents))
  }

  files
}

// As `folder`, with --flat. The files are in their slots' order, and two may have one name.
pub fn flat_folder(car: Car, deliveries: [Delivery]) -> List<(Text, Text)>? {
  _ = try folder(car, deliveries)
  uploads = Slot.all.filter_map(slot => upload_for(car, slot, deliveries))
  uploads.map(upload => ("{upload.file_name}", "{upload.contents}"))
}

pub fn configurations_sheet(cars: Map<Text, Car>) -> Text {
  var sheet = "configuration,market,heated,slots\n"
  for name, car in cars {
    heated = if car.is_heated { "yes" } else { "no" }
    sheet.add("{name},{car.market.name},{heated},{car.needs.cell}\n")
  }

  sheet
}

// Returns the paths and contents of the source folder.
pub fn source(cars: Map<Text, Car>, deliveries: [Delivery]) -> List<(Text, Text)> {
  var sheet: Text = "{helpers.works_with_header}"
  for at, delivery in deliveries {
    sheet.add("d{at},S,{delivery.slot.name},{delivery.upload.path},{delivery.label.condition},")
    for older in 0..deliveries.size {
      if names_as_replaced(deliveries, at, older) { sheet.add(" d{older}") }
    }

    named = Slot.all.flat_map(slot => works_with(deliveries, at, slot))
    sheet.add(",{named.reversed().map(other => "d{other}").join(" ")}\n")
  }

  var files: List<(Text, Text)> = [
    ("configurations.csv", configurations_sheet(cars)),
    ("deliveries.csv", sheet),
    ("unbuilt.csv", "option,value\nmarket,jp\n"),
  ]

  for upload in Upload.all { files.push((upload.path, upload.contents)) }
  files
}

type Name = a | b | c | d
type Lineup = List<(Name, Car)> where 1 <= it.size <= 8
type Extras = List<Delivery> where it.size <= 3

// The usual deliveries cover most cars, so that two months have files to compare.
pub data Month { lineup: Lineup, usual: [Upload; 4], extras: Extras }

pub fn Month.cars(self) -> Map<Text, Car> { Map.of(@lineup, ((name, car)) => ("{name.name}", car)) }

pub fn Month.deliveries(self) -> List<Delivery> {
  usual: List<Delivery> = [
    Delivery { slot: :x, upload: @usual[0], label: :everyone },
    Delivery { slot: :y, upload: @usual[1], label: :unheated },
    Delivery { slot: :y, upload: @usual[2], label: :heated_abroad },
    Delivery { slot: :z, upload: @usual[3], label: :everyone },
  ]

  usual + @extras
}

// A month in which every delivery may have a `works_with`, and each extra replaces the usual ones,
// so that mismatches are common.
pub data FussyMonth { month: Month, works_with: [Picks; 4] }

pub fn FussyMonth.deliveries(self) -> List<Delivery> {
  var deliveries = @month.deliveries()
  for at, picks in @works_with {
    deliveries[at].works_with = picks
    for edit extra in deliveries[@works_with.size..] { extra.replaces[at] = true }
  }

  deliveries
}

fn Month.standing(self, name: Str) -> Text {
  cars = @cars()
  car = cars.get(name) else return "not listed"
  if folder(car, @deliveries()) is none { "blocked" } else { "ready" }
}

// Something that a preview has to say of a car. Its `when` line picks the cars out from `among`.
pub data Finding { title: Text, delivery_lines: List<Text> = [], among: List<Text> }

fn gaps_and_overlaps(car: Car, cars: Map<Text, Car>, deliveries: [Delivery]) -> List<Finding> {
  Slot.all
    .filter(slot => needs(car, slot) and upload_for(car, slot, deliveries) is none)
    .map(slot => {
      among = cars.keys().filter(name => needs(cars[name], slot))
      rivals = fitting(car, slot, deliveries).map(at => "d{at} (S)")
      if rivals.is_empty() { return Finding { title: "Gap in {slot.name}", among } }
      Finding {
        title: "Overlap in {slot.name}",
        delivery_lines: ["deliveries: {rivals.join(", ")}"],
        among,
      }
    })
}

fn mismatches(car: Car, cars: Map<Text, Car>, deliveries: [Delivery]) -> List<Finding> {
  wrong_pairs(car, deliveries).map(((at, other)) => {
    (own_slot, slot) = (deliveries[at].slot, deliveries[other].slot)
    named = works_with(deliveries, at, slot).map(each => "d{each} (S)").join(", ")
    Finding {
      title: "Mismatch between {own_slot.name} and {slot.name}",
      delivery_lines: ["delivery: d{at} (S)", "works with: {named}", "would get: d{other} (S)"],
      among: cars.keys().filter(name => needs(cars[name], own_slot) and needs(cars[name], slot)),
    }
  })
}

// Returns each gap, overlap and mismatch, with the names of its cars in sorted order.
pub fn obstacles(cars: Map<Text, Car>, deliveries: [Delivery]) -> Map<Finding, List<Text>> {
  var found = Map<Finding, List<Text>>()
  for name in cars.keys().sorted() {
    for finding in gaps_and_overlaps(cars[name], cars, deliveries)
        + mismatches(cars[name], cars, deliveries) {
      found.get_or_insert(finding, []).push(name)
    }
  }

  found
}

fn differences(name: Str, last: Month, next: Month) -> List<Finding> {
  (was, now) = (last.standing(name), next.standing(name))
  listed = next.cars().keys()
  if was != now {
    return [Finding { title: "Was {was}, now {now}", among: listed }]
  }

  if now != "ready" { return [] }
  among =
    listed.filter(other => last.standing(other) == "ready" and next.standing(other) == "ready")
  Slot.all.filter_map(slot => {
    before = upload_for(last.cars()[name], slot, last.deliveries())
    after = upload_for(next.cars()[name], slot, next.deliveries())
    Finding { title: try change_title(slot, before, after), among }
  })
}

fn change_title(slot: Slot, before: Upload?, after: Upload?) -> Text? {
  match (before, after) {
    (none, some(now)) => "Added {slot.name}, {version(now)}"
    (some(was), none) => "Removed {slot.name}, {version(was)}"
    (some(was), some(now)) if version(was) != version(now) =>
      "Changed {slot.name}, {version(was)} -> {version(now)}"
    else => none
  }
}

fn version(upload: Upload) -> Text {
  "{upload.file_name} ({helpers.digest(upload.contents)[..8]})"
}

// As `obstacles`, with each change too.
pub fn findings(last: Month, next: Month) -> Map<Finding, List<Text>> {
  var found = obstacles(next.cars(), next.deliveries())
  for name in Name.all {
    for change in differences(name.name, last, next) {
      found.get_or_insert(change, []).push(name.name)
    }
  }

  found
}

pub fn summary_of_changes(last: Month, next: Month) -> Text {
  names = Set.of(last.cars().keys() + next.cars().keys())
  changed = names.count(name => not differences(name, last, next).is_empty())
  "Since the last release: {changed} changed, {names.size - changed} unchanged.\n"
}
