// Reads the source folder: its sheets, and the files that suppliers delivered into it.
import codec
import io
import sha256
import unicode
import ./catalog { Catalog }
import ./deliveries { Digest, File }
import ./fleet { Fleet, configurations_file, options_file, unbuilt_file }
import ./partners
import ./refusals { refused }
import ./sheets { BadRow, Invalid, Mistake }

// Suppliers choose the paths, so they're read through a Folder, which no path or link can leave.
pub type Source {
  pub readonly fleet: Fleet,
  pub readonly catalog: Catalog,
  folder: io.Folder,
  paths: Map<Digest, Text>,
}
  // Each delivered file can be copied, from the path of a delivery that has its digest.
  claim every delivery in @catalog.deliveries { @paths.has(delivery.file.sha256) }
  claim every digest, path in @paths {
    any delivery in @catalog.deliveries { delivery.path == path and delivery.file.sha256 == digest }
  }

  claim partners.are_all_needed(@catalog.deliveries, @fleet)

pub fn Source.open(path: Path) -> Source {
  claim if succeeds { deliveries.parse returned result.catalog.deliveries }

  // Each delivery's digest is that of the file at its own path.
  claim if succeeds {
    every delivery in result.catalog.deliveries {
      digest_file(path: delivery.path) returned delivery.file.sha256
    }
  }

  folder = io.Folder.open_to_read(path)
  check_options_name(folder)
  fleet = Fleet.parse(
    folder.read_text(configurations_file),
    unbuilt_csv: read_optional(folder, unbuilt_file),
    options_csv: read_optional(folder, options_file),
  )
  if fleet.configurations.is_empty() {
    message = "no configuration is listed"
    fail Invalid { mistakes: [Mistake { file: configurations_file, line: 1, message }] }
  }

  // Several rows may name one file, and they have to agree on what it holds.
  var digests = Map<Text, Digest>()
  deliveries = deliveries.parse(folder.read_text(deliveries.deliveries_file), fleet, delivered => {
    if digests.get(delivered) is some(known) { return known }
    digest = digest_file(folder, delivered, _ => {}) catch e {
      fail BadRow { message: e.unquoted() }
    }

    digests[delivered] = digest
    digest
  })

  paths = Map.of(deliveries, delivery => (delivery.file.sha256, delivery.path))
  Source { fleet, catalog: Catalog(deliveries), folder, paths }
}

// Passes on a delivered file's bytes, and then fails if they aren't the ones that were previewed.
pub fn Source.read_file<E>(self, file: File, add: fn([u8]) fails E) {
  claim if succeeds { digest_file returned file.sha256 }

  path = @paths[file.sha256]
  if digest_file(@folder, path, add) != file.sha256 { fail @folder.error(path, :changed) }
}

// The sheet is optional, so where the disk minds case, Options.csv would pass for no sheet at all.
fn check_options_name(folder: io.Folder) {
  for name in folder.list_names() {
    if name != options_file and unicode.equals_no_case(name, options_file) {
      fail refused("the source has {name}, but allowed values are only read from {options_file}")
    }
  }
}

fn read_optional(folder: io.Folder, file: Str) -> Text? {
  folder.read_text(file) catch io.Error { reason: :missing, .. } { return none }
}

fn digest_file<E>(folder: io.Folder, path: Str, add: fn([u8]) fails E) -> Digest {
  file = folder.open(path)
  var hash = sha256.Sha256()
  file.fail_if_changed(() => file.read_with(chunk => {
    hash.add(chunk)
    add(chunk)
  }))

  codec.hex(hash.digest())
}
