// Reads the source folder: its sheets, and the files that suppliers delivered into it.
import codec
import io
import sha256
import ./catalog { Catalog }
import ./deliveries { Digest }
import ./fleet { Fleet }
import ./sheets { BadRow, Invalid, Mistake }

// Suppliers choose the paths, so they're read through a Folder, which no path or link can leave.
pub type Source { folder: io.Folder, pub readonly cars: Fleet, pub readonly offers: Catalog }

pub fn Source.open(path: Path) -> Source {
  folder = io.Folder.open_to_read(path)
  cars = Fleet.parse(folder.read_text(fleet.configurations_file), read_unbuilt(folder))
  if cars.configurations.is_empty() {
    message = "no configuration is listed"
    fail Invalid { mistakes: [Mistake { file: fleet.configurations_file, line: 1, message }] }
  }

  listed = deliveries.parse(folder.read_text(deliveries.deliveries_file), cars, delivered => {
    digest_file(folder, delivered) catch e { fail BadRow { message: e.unquoted() } }
  })

  Source { folder, cars, offers: Catalog(listed) }
}

fn read_unbuilt(folder: io.Folder) -> Text? {
  folder.read_text(fleet.unbuilt_file) catch io.Error { reason: :missing, .. } { return none }
}

fn digest_file(folder: io.Folder, path: Str) -> Digest {
  file = folder.open(path)
  var hash = sha256.Sha256()
  file.fail_if_changed(() => file.read_with(chunk => hash.add(chunk)))
  codec.hex(hash.digest())
}
