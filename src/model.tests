// A model of the spec, which shares no code with the program. It has few values, so that they
// clash.
import ./helpers

pub type Market = de | jp | us
pub type Slot = x | y

pub table Needs | cell: Str {
  just_x        | "x"
  just_y        | "y"
  both          | "y x"
}

pub table Upload | path: Str | file_name: Str | contents: Str {
  original       | "a/f.bin" | "f.bin"        | "one"
  twin           | "b/f.bin" | "f.bin"        | "one"
  revised        | "c/f.bin" | "f.bin"        | "two"
  renamed        | "a/g.bin" | "g.bin"        | "one"
}

pub table Label | condition: Str {
  everyone      | "always"
  unheated      | "not heated"
  japan         | "market = jp"
  heated_abroad | "heated except market = jp"
}

pub data Car { market: Market, is_heated: Bool, needs: Needs }
pub data Offer { slot: Slot, upload: Upload, label: Label, replaces: [Bool; 6] }
pub type Offers = List<Offer> where it.size <= 6
pub type Cars = List<Car> where 1 <= it.size <= 8

fn meets(car: Car, label: Label) -> Bool {
  match label {
    :everyone => true
    :unheated => not car.is_heated
    :japan => car.market is :jp
    :heated_abroad => car.is_heated and car.market is not :jp
  }
}

fn names_as_replaced(offers: [Offer], newer: Int, older: Int) -> Bool {
  newer != older and offers[newer].slot == offers[older].slot and offers[newer].replaces[older]
}

// Returns the paths and contents of the car's folder, or none if it's blocked.
pub fn folder(car: Car, offers: [Offer]) -> List<(Text, Text)>? {
  var files = List<(Text, Text)>()
  for slot in Slot.all {
    if not car.needs.cell.contains(slot.name) { continue }
    fitting = List
      .filled_by(offers.size, at => at)
      .filter(at => offers[at].slot == slot and meets(car, offers[at].label))
    [winner] = fitting.filter(at => {
      fitting.count(other => names_as_replaced(offers, at, other)) == fitting.size - 1
        and not fitting.any(other => names_as_replaced(offers, other, at))
    }) else return none

    files.push(("{slot.name}/{offers[winner].upload.file_name}", offers[winner].upload.contents))
  }

  files
}

// Returns the paths and contents of the source folder.
pub fn source(cars: [Car], offers: [Offer]) -> List<(Text, Text)> {
  var configurations = "configuration,market,heated,slots\n"
  var deliveries: Text = "{helpers.deliveries_header}"
  for at, car in cars {
    heated = if car.is_heated { "yes" } else { "no" }
    configurations.add("c{at},{car.market.name},{heated},{car.needs.cell}\n")
  }

  for at, offer in offers {
    deliveries.add("d{at},S,{offer.slot.name},{offer.upload.path},{offer.label.condition},")
    for older in 0..offers.size {
      if names_as_replaced(offers, at, older) { deliveries.add(" d{older}") }
    }

    deliveries.add("\n")
  }

  var files: List<(Text, Text)> = [
    ("configurations.csv", configurations),
    ("deliveries.csv", deliveries),
    ("unbuilt.csv", "option,value\nmarket,jp\n"),
  ]

  for upload in Upload.all { files.push((upload.path, upload.contents)) }
  files
}
