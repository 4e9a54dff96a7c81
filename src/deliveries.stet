// The files that suppliers deliver, each with its slot, its condition, what it replaces and what
// it works with.
import codec
import json { Json }
import sha256
import ./conditions { Condition }
import ./fleet { Fleet, is_needed }
import ./sheets { BadRow, Row, Sheet }

pub const deliveries_file = "deliveries.csv"

const columns: List<Text> = ["delivery", "supplier", "slot", "file", "condition", "replaces"]
const known_columns: List<Text> = columns + ["works_with"]

pub type Digest = Text where it.size == 64, "must be a SHA-256 in hex"

// A file as a vehicle receives it. Who delivered it, and from where, is no part of its identity.
pub data File { slot: Text, name: Text, sha256: Digest }

pub File is Json

const digest_of_nothing: Text = codec.hex(sha256.sha256(""))

pub fn File.is_empty(self) -> Bool { @sha256 == digest_of_nothing }

pub data Delivery {
  name: Text,
  supplier: Text,
  path: Text,  // inside the source folder
  file: File,
  condition: Condition,
  replaces: Set<Text>,
  works_with: Set<Text>,
}

// No `works_with` leads from a slot that some configuration needs to one that none needs, where it
// would never be checked.
pub spec fn partners_are_needed(listed: [Delivery], cars: Fleet) -> Bool {
  every delivery in listed {
    every named in listed {
      if delivery.works_with.has(named.name)
          and is_needed(delivery.file.slot, cars.configurations) {
        is_needed(named.file.slot, cars.configurations)
      }
    }
  }
}

// `digest_of` is given the path of each delivered file.
pub fn parse(text: Str, cars: Fleet, digest_of: fn(Str) -> Digest fails BadRow) -> List<Delivery> {
  // Each delivery was read from a row, and no row is dropped.
  claim if succeeds {
    every delivery in result { read_delivery returned delivery }
  }

  claim if succeeds {
    every read_delivery(_, _, _, _) returned delivery { result.has(delivery) }
  }

  claim if succeeds { result.size == sheets.row_count(text) }
  claim if succeeds { partners_are_needed(result, cars) }

  sheet = Sheet(deliveries_file, text, columns)

  // A column such as "except in" would look as if it narrowed the conditions.
  if sheet.columns().first_where(column => not known_columns.has(column)) is some(unknown) {
    fail sheet.bad_header("unknown column {unknown}")
  }

  slots = slots_by_delivery(sheet)
  var deliveries = List<Delivery>()
  sheet.read_into(edit deliveries, row => {
    invariant every delivery in deliveries {
      slots.get(delivery.name) == delivery.file.slot and every name in delivery.works_with {
        may_work_with(delivery.file.slot, name, slots, cars)
      }
    }

    read_delivery(row, cars, slots, digest_of)
  })

  deliveries
}

fn read_delivery(
  row: Row,
  cars: Fleet,
  slots: Map<Text, Text>,
  digest_of: fn(Str) -> Digest fails BadRow,
) -> Delivery {
  // Every part comes from its own column of this row.
  claim if succeeds {
    row.says("delivery", result.name)
      and row.says("supplier", result.supplier)
      and row.says("slot", result.file.slot)
      and row.says_exactly("file", result.path)
      and is_last_part(result.file.name, result.path)
      and result.condition == conditions.parse(row.required("condition"), cars)
      and result.replaces == Set.of(row.names("replaces"))
      and result.works_with == Set.of(row.optional_names("works_with"))
  }

  claim if succeeds {
    slots.get(result.name) == result.file.slot
      and every name in result.works_with { may_work_with(result.file.slot, name, slots, cars) }
  }

  condition = read_condition(row, cars)
  replaces = read_replaces(row, slots)
  works_with = read_works_with(row, slots, cars)
  path = row.path("file")
  (_, file_name) = path.cut_last('/')
  file = File { slot: row.name("slot"), name: file_name else path, sha256: digest_of(path) }
  name = row.name("delivery")
  if slots[name] != file.slot { panic("`slots_by_delivery` read this same row") }
  supplier = row.name("supplier")
  Delivery { name, supplier, path, file, condition, replaces, works_with }
}

spec fn may_work_with(own_slot: Str, name: Str, slots: Map<Text, Text>, cars: Fleet) -> Bool {
  slots.get(name) is some(slot) and if cars.needing.has(own_slot) { cars.needing.has(slot) }
}

spec fn is_last_part(name: [u8], path: [u8]) -> Bool {
  not name.has('/') and (path == name or path.ends_with(['/'] + name))
}

// This is a pass of its own, since a delivery may name one in a later row.
fn slots_by_delivery(sheet: Sheet) -> Map<Text, Text> {
  var slots = Map<Text, Text>()
  sheet.each_row(row => {
    name = row.name("delivery")
    if not row.names("delivery").has(name) {
      fail BadRow { message: "a delivery's name can't have a space, a comma or a semicolon" }
    }

    if slots.has(name) { fail BadRow { message: "{name} is listed twice" } }
    slot = row.name("slot")
    fleet.check_slot_name(slot)
    slots[name] = slot
  })

  slots
}

// A blank is refused, since a forgotten condition would send the file to every vehicle.
fn read_condition(row: Row, cars: Fleet) -> Condition {
  text = row.required("condition")
  conditions.parse(text, cars) catch e {
    fail BadRow { message: "condition, at character {e.column}: {e.message}" }
  }
}

fn read_replaces(row: Row, slots: Map<Text, Text>) -> Set<Text> {
  names = row.names("replaces")
  for name in names {
    slot = slots.get(name) else fail BadRow { message: "it replaces {name}, which isn't listed" }
    if name == row.name("delivery") { fail BadRow { message: "it replaces itself" } }
    if slot != row.name("slot") {
      fail BadRow { message: "it replaces {name}, which is for another slot ({slot})" }
    }
  }

  Set.of(names)
}

fn read_works_with(row: Row, slots: Map<Text, Text>, cars: Fleet) -> Set<Text> {
  claim if succeeds { result == Set.of(row.optional_names("works_with")) }
  claim if succeeds {
    every name in result { may_work_with(row.name("slot"), name, slots, cars) }
  }

  own_slot = row.name("slot")
  names = row.optional_names("works_with")
  for name in names {
    slot = slots.get(name) else fail BadRow { message: "it works with {name}, which isn't listed" }
    if slot == own_slot {
      fail BadRow { message: "it works with {name}, which is for its own slot ({slot})" }
    }

    if cars.needing.has(own_slot) and not cars.needing.has(slot) {
      fail BadRow {
        message: "it works with {name}, which is for a slot that no configuration needs ({slot})",
      }
    }
  }

  Set.of(names)
}
