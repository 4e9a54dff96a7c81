// The files that suppliers deliver, each with its slot, its condition, what it replaces and what
// it works with.
import codec
import json { Json }
import sha256
import ./conditions { Condition }
import ./fleet { Fleet, check_slot_name }
import ./partners
import ./sheets { BadRow, Row, Sheet }

pub const deliveries_file = "deliveries.csv"

const columns: List<Text> = ["delivery", "supplier", "slot", "file", "condition", "replaces"]
const known_columns: List<Text> = columns + ["works_with"]

pub type Digest = Text where it.size == 64, "must be a SHA-256 in hex"

// A file as a vehicle receives it. Who delivered it, and from where, is no part of its identity.
pub data File { slot: Text, name: Text, sha256: Digest }

pub File is Json

const digest_of_nothing: Text = codec.hex(sha256.sha256(""))

pub fn File.is_empty(self) -> Bool { @sha256 == digest_of_nothing }

pub data Delivery {
  name: Text,
  supplier: Text,
  path: Text,  // inside the source folder
  file: File,
  condition: Condition,
  replaces: Set<Text>,
  works_with: Set<Text>,
}

// The slot of each delivery in the sheet, by the delivery's name.
pub type SlotByDelivery = Map<Text, Text>

// `digest_of` is given the path of each delivered file.
pub fn parse(text: Str, fleet: Fleet, digest_of: fn(Str) -> Digest fails BadRow) -> List<Delivery> {
  // Each delivery was read from a row, and no row is dropped.
  claim if succeeds {
    every delivery in result { read_delivery returned delivery }
  }

  claim if succeeds {
    every read_delivery(_, _, _, _) returned delivery { result.has(delivery) }
  }

  claim if succeeds { result.size == sheets.row_count(text) }
  claim if succeeds { partners.are_all_needed(result, fleet) }

  sheet = Sheet(deliveries_file, text, columns)

  // A column such as "except in" would look as if it narrowed the conditions.
  if sheet.columns().first_where(column => not known_columns.has(column)) is some(unknown) {
    fail sheet.bad_header("unknown column {unknown}")
  }

  slot_of = read_names_and_slots(sheet)
  var deliveries = List<Delivery>()
  sheet.read_into(edit deliveries, row => {
    invariant every delivery in deliveries {
      slot_of.get(delivery.name) == delivery.file.slot
        and partners.are_needed(delivery.file.slot, delivery.works_with, slot_of, fleet)
    }

    read_delivery(row, fleet, slot_of, digest_of)
  })

  deliveries
}

fn read_delivery(
  row: Row,
  fleet: Fleet,
  slot_of: SlotByDelivery,
  digest_of: fn(Str) -> Digest fails BadRow,
) -> Delivery {
  // Every part comes from its own column of this row.
  claim if succeeds {
    row.says("delivery", result.name)
      and row.says("supplier", result.supplier)
      and row.says("slot", result.file.slot)
      and row.says_exactly("file", result.path)
      and is_last_part(result.file.name, result.path)
      and result.condition == conditions.parse(row.nonblank_multiline_text("condition"), fleet)
      and result.replaces == Set.of(row.multiline_list("replaces"))
      and result.works_with == Set.of(row.optional_multiline_list("works_with"))
  }

  claim if succeeds {
    slot_of.get(result.name) == result.file.slot
      and partners.are_needed(result.file.slot, result.works_with, slot_of, fleet)
  }

  condition = read_condition(row, fleet)
  replaces = read_replaces(row, slot_of)
  slot = row.nonblank_text("slot")
  works_with = Set.of(row.optional_multiline_list("works_with"))
  partners.check(slot, works_with, slot_of, fleet)
  path = row.nonblank_one_line_path("file")
  (_, file_name) = path.cut_last('/')
  file = File { slot, name: file_name else path, sha256: digest_of(path) }
  name = row.nonblank_text("delivery")
  if slot_of[name] != slot { panic("`read_names_and_slots` read this same row") }
  supplier = row.nonblank_text("supplier")
  Delivery { name, supplier, path, file, condition, replaces, works_with }
}

spec fn is_last_part(name: [u8], path: [u8]) -> Bool {
  not name.has('/') and (path == name or path.ends_with(['/'] + name))
}

// This is a pass of its own, since a delivery may name one in a later row.
fn read_names_and_slots(sheet: Sheet) -> SlotByDelivery {
  var slot_of = Map<Text, Text>()
  sheet.each_row(row => {
    name = read_name(row)
    if slot_of.has(name) { fail BadRow { message: "{name} is listed twice" } }
    slot = row.nonblank_text("slot")
    check_slot_name(slot)
    slot_of[name] = slot
  })

  slot_of
}

// `replaces` and `works_with` have to be able to list the name.
fn read_name(row: Row) -> Text {
  name = row.nonblank_text("delivery")
  if sheets.has_list_separator(name) {
    fail BadRow { message: "a delivery's name can't have a space, a comma or a semicolon" }
  }

  name
}

// A blank is refused, since a forgotten condition would send the file to every vehicle.
fn read_condition(row: Row, fleet: Fleet) -> Condition {
  text = row.nonblank_multiline_text("condition")
  conditions.parse(text, fleet) catch e {
    fail BadRow { message: "condition, at character {e.column}: {e.message}" }
  }
}

fn read_replaces(row: Row, slot_of: SlotByDelivery) -> Set<Text> {
  names = row.multiline_list("replaces")
  for name in names {
    slot = slot_of.get(name) else fail BadRow { message: "it replaces {name}, which isn't listed" }
    if name == row.nonblank_text("delivery") { fail BadRow { message: "it replaces itself" } }
    if slot != row.nonblank_text("slot") {
      fail BadRow { message: "it replaces {name}, which is for another slot ({slot})" }
    }
  }

  Set.of(names)
}
